# The catalog's API
This is what the command expects of the server at `CATALOG_URL`. Every request has `Authorization: Bearer` and the token, and every body is JSON. Other fields in a reply are ignored.

## Reading
`GET /terms` returns every term, including retired ones. A term with no `parent` is at the top. The vocabulary's `version` rises whenever anyone changes a term.

    {"version": 7, "terms": [{"id": "ships", "parent": "transport", "nl": "schepen", "en": "ships", "retired": false}]}
