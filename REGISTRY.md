# The registry's protocol
The registry keeps a list of revisions, numbered from 1, and never changes or removes one. It needs to know nothing about tax. Every call has the header `Authorization: Bearer TOKEN`, and bodies are JSON.

## Reading
`GET /revisions?after=N` responds with `{"revisions": [...]}`, which holds the revisions after number N, in order. It may stop early, as long as it has one. An empty list means that N is the latest.

A page may be at most 2 GiB before any compression, so the registry has to stop before a revision that would take it over that. There's always room for one, since the command publishes none over 256 MiB. Each page has 30 s to arrive, so smaller ones are better. The demo stops at 32 MiB, and gives a larger revision a page of its own.

```json
{
  "number": 2,
  "fingerprint": "64 hex digits",
  "amendment": {
    "author": "Ann", "reason": "Budget", "base": 1,
    "changes": [
      {"name": "rate", "period": {"first": "2027-04-06", "last": "9999-12-31"}, "formula": "21%"}
    ]
  },
  "pieces": [
    {"name": "rate", "period": {"first": "2027-04-06", "last": "9999-12-31"},
     "entry": {"formula": "21%", "value": {"amount": "0.21"}}}
  ]
}
```
- A period includes both of its days. One with no end runs to 9999-12-31.
- The value of a set of bands is `{"bands": {"rows": [{"threshold": "12000", "rate": "0.21"}]}}`.
- An amount has no trailing zeros, a formula has no spaces around it, and there are no other fields. The command works out a fingerprint from that spelling, and takes any other for damage.
- The table at revision N is the pieces of revisions 1 to N, each laid over those before it.
- The fingerprint is the SHA-256 of three lines, with no final line break: the previous revision's fingerprint (or nothing), the amendment, and the pieces. The last two are JSON with no spaces, with their fields in the order above, and with only quotes, backslashes and characters below U+0020 escaped.

## Writing
1. `PUT /stages/FINGERPRINT/PART` stages a list of pieces, which no reader sees. There's a part for each value, numbered from 0. Sending one again replaces it.
2. `PUT /revisions/N` commits them, with `{"fingerprint": …, "amendment": …, "parts": 3}`. In one atomic step, the registry:
   - responds with 409 unless the latest revision is N - 1;
   - responds with 422 unless all of those parts are staged, and the revision that they'd make matches the fingerprint. Otherwise one part that was damaged on its way would stop every reader there for good;
   - adds revision N, whose pieces are the parts joined in order, and responds with 201.

So each number is taken once, and a commit that's repeated or arrives late can do no harm. Only a 201 confirms a commit, and after any other reply the command reads the revisions to see what happened. The registry may discard a stage whenever it likes.
