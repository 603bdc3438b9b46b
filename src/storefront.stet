// The calls to the storefronts, which README.md describes. Each of them is safe to repeat.
import error
import json { Json }
import settings
import web
import client/credential_file
import ./pages
import ./plan { Listing, Name, Plan }
import ./rules { PageList }

const call_timeout = 10s

type Storefront { api: web.Client, upload_time: Duration }

pub type Storefronts { chapter: Name, by_name: Map<Name, Storefront> }

pub data BadAccess { store: Name, reason: Text }

// Each store's token is in the file tokens/NAME, and is only ever sent to that store.
pub fn connect(folder: Path, plan: Plan) -> Storefronts {
  var by_name = Map<Name, Storefront>()
  for store in plan.stores {
    url = settings.parse_url(store.url)
      else fail BadAccess { store: store.name, reason: "its url isn't an http or https address" }
    api = client_for(url, "{folder}/tokens/{store.name}") catch e {
      fail BadAccess { store: store.name, reason: e.operator_message() }
    }

    by_name[store.name] = Storefront { api, upload_time: store.upload_time.duration }
  }

  Storefronts { chapter: plan.chapter, by_name }
}

fn client_for(url: Url, token_file: Path) -> web.Client {
  auth = credential_file.read(token_file, url, :bearer)
  web.Client { site: web.site(url), auth, timeout: call_timeout, retry: web.Retry {} }
}

fn Storefronts.of(self, listing: Listing) -> read Storefront {
  @by_name.get(listing.store) else panic("a listing's store is in the plan")
}

// ## Reviews

data Submission { chapter: Name, language: Name, pages: PageList }

Submission is Json

// Other pages make another submission, so a late answer about old pages can't pass for a new one.
fn Submission.id(self) -> Text { pages.hash("{@chapter} {@language} {@pages.join(" ")}") }

fn Storefronts.submission(self, listing: Listing, page_list: PageList) -> Submission {
  Submission { chapter: @chapter, language: listing.language, pages: page_list }
}

pub type Review =
  | needs_pages(Missing)
  | in_review
  | approved(Reviewed)
  | rejected(Reason)  // The pages have to change.
  | failed(Reason)    // The store had a problem of its own, and the same pages can be sent again.

pub data Missing { missing: List<Text> }
pub data Reviewed { pages: PageList }
pub data Reason { reason: Text = "no reason was given" }

pub Review is Json { tag = :member("state") }

// Returns none if the store hasn't heard of these pages.
pub fn Storefronts.review(self, listing: Listing, page_list: PageList) -> Review? {
  id = @submission(listing, page_list).id()
  @of(listing).api.get_json<Review>("/submissions/{id}") catch error.Error { cause: :missing, .. } {
    none
  }
}

pub fn Storefronts.submit(self, listing: Listing, page_list: PageList) -> Review {
  submission = @submission(listing, page_list)
  body = json.encode(submission)
  call = web.Request { method: "PUT", body: :json(body) }
  @of(listing).api.request("/submissions/{submission.id()}", call).parse_json<Review>()
}

pub fn Storefronts.upload(self, listing: Listing, hash: Str, contents: [u8]) {
  front = @of(listing)
  call = web.Request {
    method: "PUT",
    body: :bytes("application/octet-stream", contents),
    timeout: front.upload_time + call_timeout,
  }

  _ = front.api.request("/pages/{hash}", call)
}
