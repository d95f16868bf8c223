// Keeps every text that has come under each stamp, and has the routes that open them.
import error
import json { Json }
import sha256
import server/http { Request, SignedIn, WithSlashes }
import server/private_rows { Private }
import server/verbs { Verbs }
import ./access { Viewer }
import ./fingerprints { Fingerprint }
import ./manifests { Page, Version }
import ./record
import ./stamps { Stamp }
import ./state { database, Digest, Origin, PageText, State }

pub fn add_routes(edit router: http.Router<Text>) {
  router.read("GET /cases/:case/pages/:stamp*", list_versions)
  router.read("GET /cases/:case/pages/:stamp*/versions/:version", show_version)
}

pub type HashedPage {
  pub readonly stamp: Stamp,
  pub readonly text: PageText,
  pub readonly digest: Digest,
  pub readonly fingerprint: Fingerprint,
}
  claim @digest == sha256.sha256(@text)

pub fn HashedPage.new(stamp: Stamp, text: PageText) -> HashedPage {
  HashedPage {
    stamp,
    text,
    digest: sha256.sha256(text),
    fingerprint: fingerprints.of_page(stamp, text),
  }
}

// The text that's saved for this page has this digest.
pub spec fn has_digest(state: State, viewer: Viewer, page: Page, digest: Digest) -> Bool {
  saved_text(state, viewer, page) is some(text) and sha256.sha256(text) == digest
}

// Each digest leads to a version whose text has it.
pub spec fn are_origins_right(state: State, viewer: Viewer) -> Bool {
  every stamp: Stamp, digest: Digest {
    if viewer.sees(state.origins.row((viewer.case(), stamp, digest))) is some(origin) {
      has_digest(state, viewer, Page { stamp, version: origin.version }, digest)
    }
  }
}

pub spec fn version_of(state: State, viewer: Viewer, page: HashedPage) -> Version? {
  viewer.sees(state.origins.row((viewer.case(), page.stamp, page.digest)))?.version
}

// Returns the page's version, which is a new one unless this text has come under its stamp before.
pub fn keep(edit state: State, viewer: Viewer, delivery: Str, page: HashedPage) -> Version {
  claim if are_origins_right(old state, viewer) {
    has_digest(state, viewer, Page { stamp: page.stamp, version: result }, page.digest)
  }

  // The same text again gets the same version, or it would be taken for a conflict.
  claim version_of(state, viewer, page) == result
  claim if version_of(old state, viewer, page) is some(earlier) { result == earlier }

  claim every other: Viewer {
    if are_origins_right(old state, other) { are_origins_right(state, other) }
  }

  claim every key: (Text, Stamp, Int) {
    (old state).texts.row(key) is none
      or identical(state.texts.row(key), (old state).texts.row(key))
  }

  case = viewer.case()
  if state.origins.get((case, page.stamp, page.digest)) is some(known) {
    return viewer.open(known).version
  }

  version = version_count(state, viewer, page.stamp) + 1
  state.origins.insert((case, page.stamp, page.digest), Private(case, Origin { version, delivery }))
  state.texts.insert((case, page.stamp, version), Private(case, page.text))
  version
}

pub spec fn saved_version_count(state: State, viewer: Viewer, stamp: Stamp) -> Int {
  state.origins.count_in(:under((viewer.case(), stamp)))
}

pub fn version_count(state: State, viewer: Viewer, stamp: Stamp) -> Int {
  claim result == saved_version_count(state, viewer, stamp)

  state.origins.count_under((viewer.case(), stamp))
}

// `delivery` is the first one that had this text.
data VersionView is Json { version: Version, delivery: Text }

fn versions(state: State, viewer: Viewer, stamp: Stamp) -> List<VersionView> {
  origins = state.origins.all().under((viewer.case(), stamp)).values()
  views = origins.map(stored => {
    Origin { version, delivery } = viewer.open(stored)
    VersionView { version, delivery }
  })

  views.sorted_by(view => view.version)
}

// A slash is one of a stamp's separators, and is sent as %2F.
fn read_stamp(sent: WithSlashes) -> Stamp {
  stamps.parse(sent.text) else fail error.with_field(error.not_found(), "stamp")
}

data VersionList is Json { stamp: Stamp, in_force: Version?, versions: List<VersionView> }

fn list_versions(
  caller: SignedIn<Text>,
  request: Request,
  case: Str,
  stamp: WithSlashes,
) -> VersionList {
  wanted = read_stamp(stamp)
  database.read(request, state => {
    viewer = access.viewer_for(state, caller, case)
    in_force = record.version_in_force(state, viewer, wanted, record.latest_revision(state, viewer))
    listed = VersionList { stamp: wanted, in_force, versions: versions(state, viewer, wanted) }
    if listed.versions.is_empty() { fail error.not_found() }
    listed
  })
}

pub data PageView is Json { stamp: Stamp, version: Version, text: Text }

pub spec fn saved_text(state: State, viewer: Viewer, page: Page) -> PageText? {
  viewer.sees(state.texts.row((viewer.case(), page.stamp, page.version)))
}

pub spec fn PageView.shows(self, state: State, viewer: Viewer, page: Page) -> Bool {
  @stamp == page.stamp
    and @version == page.version
    and saved_text(state, viewer, page) is some(text)
    and @text == text
}

pub fn open(state: State, viewer: Viewer, page: Page) -> PageView? {
  claim if result is some(view) {
    view.shows(state, viewer, page)
  } else {
    saved_text(state, viewer, page) is none
  }

  stored = try state.texts.get((viewer.case(), page.stamp, page.version))
  PageView { stamp: page.stamp, version: page.version, text: viewer.open(stored) }
}

fn show_version(
  caller: SignedIn<Text>,
  request: Request,
  case: Str,
  stamp: WithSlashes,
  version: Version,
) -> PageView {
  page = Page { stamp: read_stamp(stamp), version }
  database.read(request, state => {
    viewer = access.viewer_for(state, caller, case)
    error.found(open(state, viewer, page))
  })
}
