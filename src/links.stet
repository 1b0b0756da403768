// The routes by which an engineer describes the network. A site exists once a link names it.
import error
import json { Json }
import server/http { Request, Response, SignedIn, Staff }
import server/verbs { Verbs }
import ./state { database, Link }
import ./units { Name, Speed }

pub fn add_routes(edit router: http.Router<Text>) {
  router.read("GET /links", list)
  router.write("PUT /links/:name", describe)
  router.write("DELETE /links/:name", remove)
}

data LinkReply is Json { name: Text, from: Text, to: Text, bytes_per_second: Int }
data LinksReply is Json { links: List<LinkReply> }

fn link_reply(name: Str, link: Link) -> LinkReply {
  LinkReply { name, from: link.from, to: link.to, bytes_per_second: link.capacity }
}

fn list(_: SignedIn<Text>, request: Request) -> LinksReply {
  database.read(request, state => {
    LinksReply { links: state.links.all().map(row => link_reply(row.key(), row.value())) }
  })
}

data LinkForm is Json { from: Name, to: Name, bytes_per_second: Speed }

fn describe(engineer: Staff<Text>, request: Request, name: Name, form: LinkForm) -> Response {
  error.check(form.from != form.to, "a link has to join two different sites", code: "same_site")
  link = Link { from: form.from, to: form.to, capacity: form.bytes_per_second }
  database.write(request, engineer, (state, _) => {
    state.links.put(name, link)
    http.json_of(200, link_reply(name, link))
  })
}

fn remove(engineer: Staff<Text>, request: Request, name: Name) -> Response {
  database.write(request, engineer, (state, _) => {
    if not state.links.has(name) { fail error.not_found() }
    state.links.remove(name)
    http.empty(204)
  })
}
