// Prototypes, and the revisions of their rulebooks.
import error
import json { Json }
import server/http { Created, Reply, Request, Response, SignedIn }
import server/verbs { Verbs }
import ./access
import ./paging { Listing, Wanted }
import ./state { database, Prototype }
import ./texts { Note, Rulebook, Title }

pub fn add_routes(edit router: http.Router<Text>) {
  // JSON may take six bytes to write each of a rulebook's.
  router.with(http.Options { max_body: 1_300_000 }, group => {
    group.write("POST /prototypes", create)
    group.write("POST /prototypes/:id/revisions", revise)
  })

  router.read("GET /prototypes", list)
  router.read("GET /prototypes/:id/revisions/:revision", show_revision)
}

data PrototypeView is Json { id: Text, title: Text, summary: Text?, latest_revision: Int }

fn view(id: Str, prototype: Prototype) -> PrototypeView {
  Prototype { title, summary, latest_revision, .. } = prototype
  PrototypeView { id, title, summary, latest_revision }
}

data NewPrototype is Json { title: Title, summary: Note? = none, rulebook: Rulebook }

fn create(caller: SignedIn<Text>, request: Request, new: NewPrototype) -> Response {
  database.write(request, caller, (state, tx) => {
    id = state.add_prototype(edit tx, new.title, new.summary, new.rulebook)
    Created(view(id, state.prototype(id))).respond()
  })
}

data NewRevision is Json { rulebook: Rulebook }

fn revise(caller: SignedIn<Text>, request: Request, id: Str, new: NewRevision) -> Response {
  database.write(request, caller, (state, tx) => {
    state.add_revision(tx, id, new.rulebook)
    Created(view(id, state.prototype(id))).respond()
  })
}

fn list(caller: SignedIn<Text>, request: Request, wanted: Wanted) -> Listing<PrototypeView> {
  database.read(request, state => {
    own = state.prototypes.all_with_key(it => it.designer, caller.id)
    Listing(own.page(wanted.from, wanted.limit, (id, prototype) => view(id, prototype)))
  })
}

data RevisionView is Json { prototype: Text, revision: Int, rulebook: Text }

fn show_revision(caller: SignedIn<Text>, request: Request, id: Str, revision: Int) -> RevisionView {
  database.read(request, state => {
    rulebook = error.found(access.read_rulebook(state, caller, id, revision))
    RevisionView { prototype: id, revision, rulebook }
  })
}
