import widgets/tooltips { Tooltips }
import ./guide { Guide }
import ./notepad { Notepad }
import ./pictures { Paints }
import ./tin { Tin }
import ./tray { Tray }

view Page() {
  <div class="page light">
    <Paints/>
    <header>
      <h1>"Buttons " <small>"From the Biscuit Tin"</small></h1>
    </header>
    <main>
      <div class="tray-area"><Tray/></div>
      <div class="tin-area"><Tin/></div>
      <div class="notepad-area"><Notepad/></div>
      <div class="guide-area"><Guide/></div>
    </main>
    <Tooltips/>
  </div>
}
