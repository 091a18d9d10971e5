# The catalog's API
This is what the command expects of the server at `CATALOG_URL`. Every request has `Authorization: Bearer` and the token, and every body is JSON. Other fields in a reply are ignored, and one that may be missing may also be null.

## Reading
`GET /terms` returns every term, including retired ones. A term with no `parent` is at the top. The vocabulary's `version` rises whenever anyone changes a term.

    {"version": 7, "terms": [{"id": "ships", "parent": "transport", "nl": "schepen", "en": "ships", "retired": false}]}

`GET /objects?term=ships&offset=0&limit=100` searches for the objects that have this very term. Its index may lag, and its pages may shift, but each record that it returns is current. `total` counts the index's hits, so objects that have since been deleted can leave a page short or empty. An object's `version` rises with every edit. `earliest` and `latest` are years, and may be missing, as may `title` and `materials`. Any other value for a year, including text, makes the date unreadable.

    {"total": 1, "objects": [{"id": "NG-1", "version": 3, "title": "Fluitschip", "terms": ["ships"], "earliest": 1640, "latest": 1660, "materials": ["eiken"]}]}

`GET /usage?term=ships` counts those objects exactly, including any that search doesn't show. Its `version` rises whenever an object gains or loses the term.

    {"count": 1, "version": 12}

## Writing
Every write is a POST whose `?vocabulary=` is the vocabulary version that it was based on. If that's no longer current, the catalog must change nothing and reply 409. It has to check versions and write in one transaction. That also makes a repeated or late write harmless.

| Path | Body | Reply |
|-|-|-|
| `/terms/create` | A term, as above | `{"version": 8}`, the vocabulary's version just after this write |
| `/terms/move` | `{"id": "ships", "parent": "sea"}`, with no `parent` for the top | The same |
| `/objects/retag` | `[{"id": "NG-1", "version": 3, "terms": ["sail"]}]` | `{"retagged": 1}`. Each object's tags are replaced, unless it's gone or has another version |
| `/terms/retire` | `{"id": "ships", "usage_version": 12}` | `{"version": 8}`, or 409 if the term's usage has another version |

Once a term is retired, the catalog mustn't let curators tag objects with it, or put terms under it.
