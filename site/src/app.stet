import extra/undo { History }
import widgets/dialog { ConfirmDialog }
import widgets/toasts { ToastList }
import widgets/tooltips { Tooltips }
import ./advice
import ./deals
import ./dimming
import ./hint
import ./guide { Guide }
import ./hand { Carried }
import ./keys
import ./masthead { Masthead }
import ./moves
import ./notepad { Notepad }
import ./parcel
import ./pictures { Paints }
import ./sharing { Sharing }
import ./shelf { Shelf }
import ./tin { Tin }
import ./tray { Tray }
import ./trial { Position }

// These cover every handler, action and task, including those that are added later.

// A game is saved only by a move, which laying out a link's tray is too, or to count a hint.
claim never uses Storage.set except [
  moves.save,
  moves.lay_out,
  moves.count_hint,
  dimming.set_counts_for_me,
]

claim never uses Shelf.record_move except [moves.save, moves.lay_out]
claim never uses Shelf.record_hint except [moves.count_hint]

// Every move is one that Undo can take back, or is itself an Undo or a Redo.
claim before Shelf.record_move(_, _, _, _, changed) {
  (any History<Position>.change(_, position, _) returned _ { position == changed })
    or (any History<Position>.undo(_, position) returned true { position == changed })
    or (any History<Position>.redo(_, position) returned true { position == changed })
}

// Hints are worked out in one place, and only one that was found is counted.
claim never uses hint.next_hint except [advice.begin]
claim before moves.count_hint() { hint.next_hint returned some(_) }

// A link lays out only a tray that was unpacked, and only over a blank one or after a yes.
claim never uses Position.lay_out except [moves.lay_out]
claim before moves.lay_out(sent) { parcel.unpack returned some(sent) }

claim before moves.lay_out(_) {
  Position.is_blank returned true or dialog.confirm returned true
}

view Page() {
  <div class="page light" on.keydown={keys.press(event)}>
    <Paints/>
    <Masthead/>
    <main key={deals.current}>
      <div class="tray-area"><Tray/></div>
      <div class="tin-area"><Tin/></div>
      <div class="notepad-area"><Notepad/></div>
      <Guide class="guide-area"/>
      <div class="sharing-area"><Sharing/></div>
    </main>
    <Carried/>
    <ConfirmDialog/>
    <ToastList/>
    <Tooltips/>
  </div>
}
