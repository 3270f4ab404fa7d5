import widgets/dialog
import widgets/shortcuts
import ../commands
import ../keys

pub view Help() {
  <dialog.Dialog aria-label="Help" on.close={commands.close_help()}>
    <div class="stack">
      <h2>"How to play"</h2>
      <p>
        "Every radio in the house repeats the caller's voice, and whatever reaches her phone goes round again. "
        "Slide her over all the green switches. The host hangs up after four seconds of howl in all."
      </p>
      <ul>
        <li>
          <b>"Dots"</b>
          " are the sound. Among red ones the echo keeps growing, and among small ones it dies down."
        </li>
        <li>
          <b>"Dashes"</b>
          " are each echo's way to the phone. With headphones, you can hear which side it's on."
        </li>
        <li><b>"Furniture, corners and shut doors"</b>" give shelter. Doors swing either way."</li>
        <li><b>"Socks"</b>" have no brakes. Push the other way to stop, or find a rug."</li>
      </ul>
      <p>
        <b>"The overnight show"</b>
        " is five calls in the dark. The marks beside her point to where each echo comes from, and her torch finds the radios. "
        "The host's four seconds are for the whole show, and a call without a howl gives one back. "
        "Once in a show, if he hangs up, you can ring her back and try that house again, with two seconds of his patience. Each radio only scores once."
      </p>
      <shortcuts.Sheet commands={keys.all_shortcuts}/>
      <button class="primary" on.click={commands.close_help()}>"Got it"</button>
    </div>
  </dialog.Dialog>
}
