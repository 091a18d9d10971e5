# The catalog's API
This is what the command expects of the server at `CATALOG_URL`. Every request has `Authorization: Bearer` and the token, and every body is JSON. Other fields in a reply are ignored.

## Reading
`GET /terms` returns every term, including retired ones. A term with no `parent` is at the top. The vocabulary's `version` rises whenever anyone changes a term.

    {"version": 7, "terms": [{"id": "ships", "parent": "transport", "nl": "schepen", "en": "ships", "retired": false}]}

## Writing
Every write is a POST whose `?vocabulary=` is the vocabulary version that it was based on. If that's no longer current, the catalog must change nothing and reply 409. It has to check versions and write in one transaction. That also makes a repeated or late write harmless.

| Path | Body | Reply |
|-|-|-|
| `/terms/create` | A term, as above | `{"version": 8}`, the vocabulary's version just after this write |
| `/terms/move` | `{"id": "ships", "parent": "sea"}`, with no `parent` for the top | The same |
