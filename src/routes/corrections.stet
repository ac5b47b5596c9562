// Sending and listing corrections.
import error
import json { Json }
import server/http { Request, Response, SignedIn }
import server/verbs { Verbs }
import ../characters
import ../places { Place }
import ../state { database, CorrectionStatus, Located, Proposal, Wording }
import ./inputs { Limit }

pub fn add_routes(edit router: http.Router<Text>) {
  router.with(http.Options { max_body: 1_000_000 }, group => {
    group.write("POST /books/:book/pages/:page/corrections", propose)
  })

  router.read("GET /books/:book/corrections", list)
  router.read("GET /books/:book/corrections/:correction", show)
}

data CorrectionView is Json {
  id: Text,
  status: CorrectionStatus,
  author: Text,
  original: Text,
  replacement: Text,
  note: Text,
  written_at: Place,
  at: Place?,
}

fn view_of(located: Located) -> CorrectionView {
  Wording { author, written_at, original, replacement, note } = located.correction.wording
  CorrectionView {
    id: located.id,
    status: located.correction.status,
    author,
    original,
    replacement,
    note,
    written_at,
    at: located.at,
  }
}

type Passage = Text where it.char_count() <= 1_000
type Quote = Text where 1 <= it.char_count() <= characters.max_code_points

data NewCorrection {
  column: Int,
  row: Int,
  original: Quote,
  replacement: Passage,
  note: Passage = "",
  later_versions: List<Int> = [],
}

type NewCorrections = List<NewCorrection> where 1 <= it.size <= 200

data CorrectedPage is Json { version: Int, corrections: NewCorrections }
data Receipt is Json { ids: List<Text> }

fn proposal_of(index: Int, new: NewCorrection) -> Proposal {
  field = "corrections[{index}]"
  if new.replacement == new.original {
    refusal = error.bad_request("A correction has to change something.", code: "no_change")
    fail error.with_field(refusal, "{field}.replacement")
  }

  Proposal {
    column: new.column,
    row: new.row,
    original: new.original,
    replacement: inputs.characters_in("{field}.replacement", new.replacement),
    note: new.note,
    later_versions: new.later_versions,
  }
}

fn propose(
  caller: SignedIn<Text>,
  request: Request,
  book: Str,
  page: Int,
  sent: CorrectedPage,
) -> Response {
  var proposals = List<Proposal>()
  for index, new in sent.corrections {
    proposal = proposal_of(index, new) catch e {
      return inputs.refuse_unless_repeat(request, caller, e)
    }

    proposals.push(proposal)
  }

  database.write(request, caller, (state, tx) => {
    http.json_of(201, Receipt { ids: state.propose(edit tx, book, page, sent.version, proposals) })
  })
}

data Wanted is http.Query {
  status: CorrectionStatus?,
  author: Text?,
  page: Int?,  // where they are now, so this finds only pending ones
  from: Text = "",
  limit: Limit = 50,
}

fn Wanted.includes(self, located: Located) -> Bool {
  (@status is none or @status == located.correction.status)
    and (@author is none or @author == located.correction.wording.author)
    and (@page is none or @page == located.at?.page)
}

data CorrectionsView is Json { corrections: List<CorrectionView>, next: Text? }

fn list(caller: SignedIn<Text>, request: Request, book: Str, wanted: Wanted) -> CorrectionsView {
  found = database.read(request, state => {
    viewer = state.viewer(caller, book)
    state.corrections_where(viewer, wanted.from, wanted.limit, located => wanted.includes(located))
  })

  CorrectionsView { corrections: found.items.map(view_of), next: found.next }
}

fn show(caller: SignedIn<Text>, request: Request, book: Str, correction: Str) -> CorrectionView {
  view_of(database.read(request, state => state.correction(state.viewer(caller, book), correction)))
}
