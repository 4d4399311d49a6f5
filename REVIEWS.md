# Reviews

## 2027-01-07, at 26517d4 (the prefix)

**No bug was found.** All of this was tried on the built server:
- 6,000 random edits of rules, vocabularies, the depth and the prefix, with a restart every 300. Every status, revision and batch, and the list and download at every 50th edit, agreed with a separate model of README.md's rules.
- Six gateways racing changes of prefix, with the server killed 12 times. None of 17,839 batches had a stale or mixed prefix, and no answered label or edit was lost.
- Malformed settings, rules and vocabularies, the largest and smallest ranks, and repeated idempotency keys. Odd labels (empty, NULs, quotes, formulas, combining marks) in batches, pages of one, and both downloads.
- A stranger and a gateway's key on the routes that need a session, revoking another tenant's key, and joining under a deleted tenant's name.
- 100,000 labels, 1,000 rules, the largest vocabularies, a 255-byte prefix, and 24 downloads at once.
- A second server on the same data, and a data file that's damaged or emptied: it refuses to start. With a file that's cut short, it starts from what's left, and logs that it removed a torn end.

### For the owner to decide
README.md or NOTES.md allows each of these, or names its cause, but they could hurt a user. The worst is first.

1. **Anyone who can join can slow every tenant down.** One tenant wrote a vocabulary with the spellings `a`, `a a` and so on up to 128 words, and 30 rules that each use it 36 times. For 25 s, they kept 120 batches open, each with one label of 128 `a`s. Another tenant's one-label batches then took up to 7 s, and a small download 12 s, though all succeeded. `GET /healthz` got 503 in 66 of 85 tries, which could get the server taken out of service. Should joining, or what a rule may cost, be limited?
2. **Two sensors can get one identifier, with no warning.** `floor {n} temp`, building `floor{n}/temp`, maps both `Floor -1 Temp` and `Floor 1 Temp` to `floor1/temp`. `VAV 1.05` and `VAV 1.5` merge too. README.md says to rename one, but nothing points out such a pair. Should something?
3. **A tenant within every limit may be unable to download their mapping.** With 100,000 labels and rules like `* {e:@equip} {n:number} {p:@v0} *`, the download took 8 s under 100 rules and 22 s under 300. Under 1,000 it got 504 after 60 s, and `GET /labels?refused=true` got 504 after 30 s. Batches still took under a second. Is that acceptable?
4. **One label can still fail its whole batch.** A label with a Latin-1 `°` (the byte B0), or half a surrogate pair (`"\ud800"`), makes the body malformed, so the batch gets 400. Under the rules in 1, a batch of `ordinary` and the label of 128 `a`s got 500, and neither was kept. A gateway that resends the same labels never gets an answer for the good ones. Should such a label be refused alone?
5. **A well-formed prefix can be refused,** which its ticket doesn't mention. With a rule of 3 segments at a depth of 32, the 255-byte prefix `a/a/…/a` got 409. That follows from SPEC.md's depth, and is the open question in NOTES.md.
6. **A revoked key can get one last answer.** A batch of known labels that began before its key was revoked, and ended 1 s after, got 200. After 5 s, or with a new label, it got 401.

## 2027-01-07, at d43044f (where the last review didn't look)

**No bug was found.** All of this was tried on the built server, except for the passing of time, which was simulated:
- **Accounts.** Eleven kinds of write, each begun before a change of password and finished after it: all got 401, and changed nothing. Lookalike names and passwords, wrong guesses, 1,000 keys, and a key that's over two years old.
- **Text.** About 15,000 characters that have a case or a decomposition, each spelled five ways. Only the Turkish `ı` got two identifiers (5, below). Forged cursors and another tenant's, and a marker sent in 630 odd requests, which never reached the log.
- **Saved data.** Full memory, and writes to disk that fail and then recover. SIGTERM under load, with the data behind a link. A kill just after deleting a tenant with 100,000 labels, and kills while starting on each earlier release's data. Nothing that had been answered was lost, and nothing that was refused or forgotten came back.
- **Size.** Over 200 edits of a rulebook with 10,000 of the longest spellings, 40 of them at once. Hostile bodies of up to 2 MB, 100 gateways at once just after an edit, the cache with 300,000 labels, and eight batches waiting for one label that runs out of time.

### For the owner to decide
These are new. Each follows from a documented limit or rule, or is the server library's way of holding off callers, but could hurt a user. The worst is first.

1. **An engineer who leaves can block the change of password, and stop every gateway even after it.** NOTES.md allows 128 open requests for a tenant's sessions, and 128 for their keys. To hold them all, open 128 `POST /batches` with one token, and send a byte of each body every 20 s.
   - Held with a session, the owner got 429 for `POST /password`, `DELETE /keys/:id` and `GET /rules`, even after a fresh login. That lasted the whole 2 minutes that it was tried.
   - Held with a key, the tenant's other key got 429. **It still did after the first key was revoked, and so did a new key after the password was changed.** That ended only when the connections were closed, after about 5 minutes.
   - Sending wrong passwords to `POST /password` also got the owner 429 there, though their sixth try got through.

   Nothing is read or changed this way, but README.md's remedy for a leaver doesn't end it. Should requests stop counting once their key or session has ended, and should the owner always be able to change the password?
2. **When the server is out of room, one new label fails its whole batch.** A batch of the known `AHU1` got 200, but `AHU1` with a new label got 507 and no results, whether it was the disk or memory that was full. A tenant who is merely full gets `"remembered": false`. Anyone who can join can bring this on for everyone: with `STET_MEMORY=256M`, it began at 453,000 long labels in five accounts, and there it passed within 3 s of their stopping. Should such a batch be answered too?
3. **Some invisible characters still give a sensor a second identifier.** Under `vav {n} {p}`, `VAV7 Flow` maps to `vav7/flow`. With a left-to-right mark (U+200E) after it, it maps to `vav7/flow_200e_`, and with a soft hyphen (U+00AD) inside, to `vav7/fl_ad_ow`. The labels look the same, and nothing warns of it. Should these be ignored?
4. **A tenant has only 20 sessions, and each lasts 30 days.** The 21st login ends the session that was used least recently. Engineers share one login, so a script that logs in for each download signs out the idle ones. Neither README.md nor NOTES.md gives these limits. Are they right?
5. **Case isn't ignored for Turkish.** The pattern `ısı {n}` (heat) matches `ısı 1`, but `Isı 1` and `ISI 1` are `no_match`. That's Unicode's default. Does any site need more?
6. **The spreadsheet download can put a `'` inside a label.** `VAV7;-Flow` is written as `VAV7;'-Flow`, so looking that label up fails. README.md only mentions a `'` before a cell. With `exact=true` it's unchanged. Should README.md say so?
