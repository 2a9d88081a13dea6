// The game that's being played.
import ./setter

pub live puzzle = setter.set(:thimble, 1).puzzle
