// Links that hold a whole plan. It's in the fragment, which a browser doesn't send to the server.
import browser
import codec
import json
import router
import widgets/toasts
import ./editor
import ./picker
import ./plan { Plan }

const prefix = "plan="

fn link_to(plan: Plan) -> Text {
  "{window.origin}{address_without_fragment()}#{prefix}{codec.base64_url(json.encode(plan))}"
}

fn read_plan(encoded: Str) -> Plan? {
  bytes = try codec.from_base64_exact(encoded, codec.base64_url_safe)
  json.try_decode<Plan>(try bytes.utf8())
}

fn address_without_fragment() -> Text { router.url.cut('#').0 }

pub action copy_link() {
  skip if running

  if await Clipboard.write(link_to(editor.plan)) {
    toasts.show("A link to this plan is copied.", kind: :success)
  } else {
    toasts.show("This browser wouldn't copy the link.", kind: :error)
  }
}

// The plan is taken out of the address, or a reload would put it back over later changes.
task watch_for_links {
  restart on router.fragment()

  fragment = router.fragment()
  open_shared(read_plan(fragment.strip_prefix(prefix) else return))
  router.replace(Href.on_this_site(address_without_fragment()) else return)
}

action open_shared(found: Plan?) {
  queue if running

  shared = found else return toasts.show("That link's plan couldn't be read.", kind: :error)
  if shared == editor.plan { return }
  if not await editor.may_replace("Open the plan in this link?") { return }
  editor.open(shared)
  picker.pick(none)
}
