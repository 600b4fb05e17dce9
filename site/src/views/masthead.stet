// The title, and the buttons that apply to the whole page.
import browser
import icons { Icon }
import widgets/toasts
import ../state/keys
import ../state/playback

action copy_link() {
  skip if running

  if await Clipboard.write(window.location.href) {
    toasts.show("Copied a link to these pancakes.", kind: :success)
  } else {
    toasts.show("The link couldn’t be copied, but it’s in the address bar.", kind: :warning)
  }
}

pub view Masthead() {
  <header>
    <hgroup>
      <h1>"Pancake Polyrhythms"</h1>
      <p>"A chord is a rhythm in a hurry."</p>
    </hgroup>
    <button class="ghost" on.click={keys.show_help(true)}>
      <Icon name={icons.lightbulb}/>"How it works"
    </button>
    <button class="ghost" on.click={copy_link()}><Icon name={icons.link}/>"Copy link"</button>
    <button class="ghost" on.click={playback.toggle_mute()}>
      <Icon name={if playback.is_muted { icons.volume_x } else { icons.volume_2 }}/>
      if playback.is_muted { "Unmute" } else { "Mute" }
    </button>
  </header>
  if playback.is_broken {
    <p class="alert warning" role="alert">
      "This browser can’t make the sound. It needs Web Audio, on a page that’s served over https."
    </p>
  }
}
