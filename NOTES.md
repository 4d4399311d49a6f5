# Notes

## What must always hold
1. If my best-ranked rules for a label build different identifiers, the label is refused, and the refusal names them.
2. If one of my rules outranks every other that matches a label, the label gets that rule's identifier, and is never refused.
3. Every identifier is non-empty segments of lowercase letters, digits and underscores, joined by slashes, and has no more segments than my depth, counting those of my prefix.
4. If I have a prefix, every identifier begins with it and a slash. It changes nothing else in a result.
5. A label's identifier or reason depends only on that label and my rules, vocabularies and prefix. It never depends on the order in which I wrote the rules, terms and spellings, on the other labels in its batch, or on how full my tenant is.
6. Adding the invisible characters that README.md lists to a label never changes its result, while it fits in 255 bytes.
7. Once I've edited a rule, a vocabulary or my prefix, I never get a mapping that was made under the old one.
8. Whatever I edit, every vocabulary that a rule uses exists, and every rule fits my depth after my prefix, with the deepest term in each place.
9. A spelling has one meaning in its vocabulary.
10. I never have over 100,000 labels. A batch never fails for lack of room to remember it, and each answered label is kept unless its result says `"remembered": false`.
11. No other tenant sees or changes my rules, vocabularies, prefix or labels, and a gateway's key can only submit labels.
12. My passwords, keys, tokens, rules, vocabularies, prefix and labels never reach the log.
13. A password that I send to create a key, delete my account or change my password is always checked, and a request with a wrong one changes nothing.
14. I can shut out a leaver by changing my password. The old one and every earlier session and key then stop working, also after a restart. No one session can block that change, by open requests or by guessing. But a leaver who knows the password can change it first, and several sessions that guess together can block the change.
15. My open requests are bounded, and within 30 s of my ending a key or session, its requests stop counting against my other callers. An ended caller's slowly read replies are then bounded only by the server.

## Other rules

### Rules, vocabularies and settings
- Any accepted write of a rule, a vocabulary or the settings raises the revision by one, even if it changes nothing.
- A rule and a vocabulary may have the same name. A malformed name gets 400 when it's put, and 404 when it's deleted.
- A pattern gets 400, and not 409, if what follows its `@` couldn't be a vocabulary's name.
- A vocabulary that's malformed gets 400, even if it's also over a limit. So does one that lists a term twice.
- A vocabulary that's being replaced doesn't count toward the limits on its replacement.
- Where several rules are in a vocabulary's way, or several spellings clash, the error names just one rule or one pair of terms.
- A tenant with no rules may set any well-formed prefix, even one that fills the depth. Every rule then gets 409 until there's room.
- A setting that's `null` gets 400, and doesn't count as left out.
- Rules and vocabularies that an earlier release saved are split into words in today's way, at the same revision. If that leaves a pattern empty, it matches the labels that have no words. If it leaves a spelling without words, or gives spellings of different terms the same words, those match nothing, but still count toward the depth and the limits. Any of these is refused when it's written.

### Labels and batches
- Several labels may get the same identifier, since that's what aliases are for.
- An identifier's length has no limit of its own. Only its segments are counted.
- Labels are remembered exactly as they're spelled, whether or not they're refused, and are listed and downloaded in byte order.
- What a batch keeps is saved whole or not at all. Over 1,000 labels or a malformed body gets 400, and a body of over 2,000,000 bytes gets 413.
- Asking to forget over 1,000 labels, or a label of over 255 bytes, gets 400 and forgets none.
- A batch is mapped under the rules as they were when it began. A repeat is mapped again under the current ones, even if it has the same idempotency key.

### Accounts, passwords and leavers
- Anyone can create a tenant, and a lost password can't be reset.
- A change of password gets 401 with a gateway's key, and 400 if either password is missing or the new one isn't allowed. The current one isn't allowed even with its accents encoded another way, but that's only said once it has been checked.
- A `password` that's `null` counts as left out, and any other that isn't text gets 400. A route that takes no body, such as `POST /logout`, doesn't read one.
- A session may send nine wrong passwords, to any of the routes that take one, and then gets 429 for all but one password every 30 s. One whose sender hangs up before it's answered may count as wrong. A tenant's passwords are checked one at a time, more slowly after five wrong ones, and only once every 30 s after ten.
- The count of a tenant's open requests starts afresh after a revoked key, a login, a logout or a change of password, but at most once in 25 s. Earlier requests go on uncounted until they end, which for a reply that's read slowly is only forced if the server is full. If a session just expires, such a reply counts until the next of those.
- A read, or a batch with no new label to keep or no room for one, that's already under way when its key or session ends may still be answered. Sending it slowly gains about 3 s at most.
- The log says who called which route that writes, without the path's name or id. It also has the id of each key that's revoked, and of each tenant who changes their password, so that these can be repeated after a backup is restored.

### Time and memory
- No batch gets 500 for its computing time. One rule with dozens of vocabularies, whose spellings of up to 128 words all overlap, can take 15 ms for a label. A full batch then gets 503, and so may a small one that waits behind its own tenant's costly batches. Other tenants' small batches are still answered within about 2 s.
- A page of labels gets 504 after 30 s, and a download after 60 s. That takes hundreds of rules that are far costlier than usual, or 100,000 labels and a few hundred rules that use vocabularies and have no plain words to tell them apart. A slow page may also get 429, if its tenant is already waiting for several.
- Each edit saves all of a tenant's rules and vocabularies again, and other tenants' writes wait for it. That takes about 10 ms with 10,000 ordinary spellings, and 0.2 s with the longest.
- Once the memory for saved data is full, the server stops any request that needs over about 1/70 of its memory limit, even a batch of known labels. With 128 MB, 1,000 of the longest labels and short identifiers fit. Under 112 MB, logging in and changing the password then get 503.
- A download gets 507 if it needs over 512 MiB of memory, which takes identifiers of well over 1,000 bytes each. Batches with huge replies, as from such identifiers or 1,000 tied rules, get 500 if together they'd use up the server's memory.
