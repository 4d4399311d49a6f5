# Reviews

## 2027-01-07, at 26517d4 (the prefix)

**No bug was found.** All of this was tried on the built server:
- 6,000 random edits of rules, vocabularies, the depth and the prefix, with a restart every 300. Every status, revision and batch, and the list and download at every 50th edit, agreed with a separate model of README.md's rules.
- Six gateways racing changes of prefix, with the server killed 12 times. None of 17,839 batches had a stale or mixed prefix, and no answered label or edit was lost.
- Malformed settings, rules and vocabularies, the largest and smallest ranks, and repeated idempotency keys. Odd labels (empty, NULs, quotes, formulas, combining marks) in batches, pages of one, and both downloads.
- A stranger and a gateway's key on the routes that need a session, revoking another tenant's key, and joining under a deleted tenant's name.
- 100,000 labels, 1,000 rules, the largest vocabularies, a 255-byte prefix, and 24 downloads at once.
- A second server on the same data, and a data file that's damaged or emptied: it refuses to start. With a file that's cut short, it starts from what's left, and logs that it removed a torn end.

### For the owner to decide
README.md or NOTES.md allows each of these, or names its cause, but they could hurt a user. The worst is first.

1. **Anyone who can join can slow every tenant down.** One tenant wrote a vocabulary with the spellings `a`, `a a` and so on up to 128 words, and 30 rules that each use it 36 times. For 25 s, they kept 120 batches open, each with one label of 128 `a`s. Another tenant's one-label batches then took up to 7 s, and a small download 12 s, though all succeeded. `GET /healthz` got 503 in 66 of 85 tries, which could get the server taken out of service. Should joining, or what a rule may cost, be limited?
2. **Two sensors can get one identifier, with no warning.** `floor {n} temp`, building `floor{n}/temp`, maps both `Floor -1 Temp` and `Floor 1 Temp` to `floor1/temp`. `VAV 1.05` and `VAV 1.5` merge too. README.md says to rename one, but nothing points out such a pair. Should something?
3. **A tenant within every limit may be unable to download their mapping.** With 100,000 labels and rules like `* {e:@equip} {n:number} {p:@v0} *`, the download took 8 s under 100 rules and 22 s under 300. Under 1,000 it got 504 after 60 s, and `GET /labels?refused=true` got 504 after 30 s. Batches still took under a second. Is that acceptable?
4. **One label can still fail its whole batch.** A label with a Latin-1 `°` (the byte B0), or half a surrogate pair (`"\ud800"`), makes the body malformed, so the batch gets 400. Under the rules in 1, a batch of `ordinary` and the label of 128 `a`s got 500, and neither was kept. A gateway that resends the same labels never gets an answer for the good ones. Should such a label be refused alone?
5. **A well-formed prefix can be refused,** which its ticket doesn't mention. With a rule of 3 segments at a depth of 32, the 255-byte prefix `a/a/…/a` got 409. That follows from SPEC.md's depth, and is the open question in NOTES.md.
6. **A revoked key can get one last answer.** A batch of known labels that began before its key was revoked, and ended 1 s after, got 200. After 5 s, or with a new label, it got 401.
