// A link holds the whole draft after its #, which a browser never sends to a server.
import browser
import json
import router
import widgets/toasts
import ./draft { Draft }
import ./workspace

pub action copy_link() {
  skip if running

  (path, _) = router.url.cut('#')
  link = "{window.origin}{path}#{json.encode(workspace.current).percent_encode()}"
  if await Clipboard.write(link) {
    toasts.show("Copied a link. It includes any sample rows.", kind: :success)
  } else {
    toasts.show("This browser wouldn't copy the link.", kind: :error)
  }
}

task open_link {
  restart on router.fragment()

  if router.fragment().is_empty() { return }
  if json.try_decode<Draft>(router.fragment()) is some(shared) {
    workspace.open(shared, "Opened a shared formula.")
  } else {
    toasts.show("That link is damaged. It may have been cut short.", kind: :error)
  }

  // Otherwise a reload would open the link again, over any changes made since.
  router.replace("/")
}
