import widgets/toasts { ToastList }
import widgets/tooltips { Tooltips }
import ./guide { Guide }
import ./hand { Carried }
import ./keys
import ./masthead { Masthead }
import ./notepad { Notepad }
import ./pictures { Paints }
import ./play
import ./tin { Tin }
import ./tray { Tray }

view Page() {
  <div class="page light" on.keydown={keys.press(event)}>
    <Paints/>
    <Masthead/>
    <main key={play.deal}>
      <div class="tray-area"><Tray/></div>
      <div class="tin-area"><Tin/></div>
      <div class="notepad-area"><Notepad/></div>
      <div class="guide-area"><Guide/></div>
    </main>
    <Carried/>
    <ToastList/>
    <Tooltips/>
  </div>
}
