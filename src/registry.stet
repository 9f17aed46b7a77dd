// The HTTP registry that keeps the revisions. REGISTRY.md describes its protocol.
import json { Json }
import web
import ./history { History, Revision }

pub type Registry { api: web.Client }

pub fn from_settings() -> Registry {
  api = web.from_env(url: "REGISTRY_URL", bearer: "REGISTRY_TOKEN")
  Registry { api: web.Client { ..api, timeout: 30s, retry: web.Retry {} } }
}

// Each revision is decoded only when it's needed, so a damaged one doesn't hide those before it.
data Page is Json { revisions: List<json.RawJson> }

// Adds the revisions that `known` lacks, as far as number `last` if that's given.
pub fn Registry.catch_up(self, edit known: History, last: Int? = none) {
  while known.revisions.size != last {
    call = web.Request { max_body: 1 << 30, decompress: true }
    page = @api.request("/revisions?after={known.revisions.size}", call).parse_json<Page>()
    if page.revisions.is_empty() { return }

    for raw in page.revisions {
      if known.revisions.size == last { return }
      known.add(raw.decode<Revision>() catch e {
        fail history.Damage.unreadable(known.revisions.size + 1, "{e}")
      })
    }
  }
}
