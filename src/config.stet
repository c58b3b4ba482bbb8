// Where the company's services are, and how to call them.
import error
import json { Json }
import settings
import system { Setting }
import web
import client/credential_file
import ./items { SystemName }

pub data Config is Json { directory: Setting, inbox: Setting, systems: Map<SystemName, Setting> }
  where not systems.is_empty(), "has to list at least one system"

const call_time_limit = 30s

// Returns a client for the service at `address`, which sends the token that's in `token_file`.
pub fn connect(service: Str, address: Setting, token_file: Path) -> web.Client {
  url = settings.parse_url(address) else fail error.other("{service}: the address isn't a URL")
  {
    web.Client {
      site: web.site(url),
      auth: credential_file.read(token_file, url, :bearer),
      timeout: call_time_limit,
      retry: web.Retry { max_attempts: 3, time_limit: 2 * call_time_limit },
    }
  } catch e {
    fail error.other("{service}: can't use its address and the token in {token_file}: {e}")
  }
}
