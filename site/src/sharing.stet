// A link carries a whole design after its #, which a browser never sends to a server.
import browser
import codec
import json
import router
import ./notices
import ./rules/design { Design }
import ./state
import ./state/replacing

pub action copy_link() {
  skip if running

  address = window.location.href
  link = "{address.cut('#').0}#{codec.base64_url(json.encode(state.at_rest))}"
  notices.give(if await Clipboard.write(link) { :link_copied } else { :link_not_copied })
}

fn read_link(fragment: Str) -> Design? {
  json.try_decode<Design>((try codec.from_base64(fragment)).utf8_lossy())
}

task open_link {
  restart on router.url

  fragment = router.fragment()
  if fragment.is_empty() { return }

  // Otherwise a reload would bring the link's design back over later changes.
  router.replace("/")
  match read_link(fragment) {
    some(design) => replacing.open(design)
    none => notices.give(:link_damaged)
  }
}
