// Sending a plan to a friend, and opening one that a friend has sent.
import browser
import icons { Icon }
import router
import widgets/toasts
import ../rules/link
import ../state/planner

task open_plan_in_address {
  text = router.query("plan") else return

  // If the plan stayed in the address, a reload would put it back over any later work.
  router.replace("/")
  if link.parse(text) is some(plan) {
    planner.open_linked(plan)
  } else {
    toasts.show("That link has no plan that can be moored.", kind: :warning)
  }
}

// It keeps its room while it's hidden, so that the chart and the controls below it never move.
pub view LinkWarning() {
  if not planner.was_opened_by_link { return }
  <p class="link-warning" class.gone={not planner.shows_linked} role="alert">
    <Icon name={icons.link}/>
    "This plan came from a link. Changing it replaces yours, and Undo brings yours back."
  </p>
}

// A test's browser never refuses the clipboard, so it's behind a port that a test can fake.
pub port Copier {
  write(text: Str) within forever -> copied | refused
}

pub data ClipboardCopier {}

pub ClipboardCopier is Copier {
  fn write(self, text: Str) -> Copier.write {
    if await Clipboard.write(text) { :copied } else { :refused }
  }
}

action copy_link() {
  skip if running

  address = "{window.origin}/?plan={link.write(planner.in_use)}"
  if await Copier.write(address) == :copied {
    toasts.show("A link to this plan has been copied.", kind: :success)
  } else {
    toasts.show("Copy this link: {address}", duration: 0s)
  }
}

pub view ShareButton() {
  <button on.click={copy_link()}><Icon name={icons.link}/>"Share this plan"</button>
}
