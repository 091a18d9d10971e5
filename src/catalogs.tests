fn catalog() -> Catalog {
  Catalog { api: web.Client { site: web.site("https://catalog.example") } }
}

fn search_giving(record: Str) -> List<Object> {
  page = `{"total": 1, "objects": [` + record + `]}`
  with web.Http = web.FakeHttp { replies: [web.reply(200, page)] } { catalog().search("ships", 10) }
}

test "an object whose title is null is found" {
  record = `{"id": "NG-1", "version": 3, "title": null, "terms": ["ships"]}`
  expect search_giving(record).map(object => object.id) == ["NG-1"]
}
