// The lid, which goes back on the tin once the tray is solved.

pub view Lid() {
  <section class="lid" aria-label="Solved">
    <p class="flourish" aria-hidden="true">"✿ ✿ ✿"</p>
    <h2>"All sewn up"</h2>
    <p class="tally">"Every button is in its place."</p>
  </section>
}
