# Notes

## Open questions
- **Is a tie refused when the rules agree?** The spec's first line refuses "any label that two equally ranked rules claim", and its detail refuses only those that "build different identifiers". The detail is followed: tied rules that build the same identifier map the label.
- **Is a tenant one person or several?** The spec doesn't say. A tenant is one account, which anyone can create, and its engineers share that login.
- **What is "the finished mapping"?** It's taken to be every label that the tenant has submitted and that today's rules map. Refused labels are left out of the download, and don't hold it up.

## What must always hold
1. If my best-ranked rules for a label build different identifiers, the label is refused, and the refusal names them.
2. If one of my rules outranks every other that matches a label, the label gets that rule's identifier, and is never refused.
3. Every identifier is non-empty segments of lowercase letters, digits and underscores, joined by slashes, and has no more segments than my depth.
4. The same label under the same rules always gets the same identifier, whatever order I wrote them in.
5. Once I've edited a rule, I never get a mapping that was made under the old rules.
6. No other tenant sees or changes my rules or labels, and a gateway's key can only submit labels.
