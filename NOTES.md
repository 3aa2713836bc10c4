# Notes

## Open questions
- Where does an unfinished rollout end, and a separate group begin? Both are servers that share
  differences from the rest, and the spec draws no line.
- Are a path's contents and mode voted on together or apart? Here they're one value, so a consensus
  is always a copy that most servers really have.

## Rules that must always hold
1. A consensus is a value that more than half of the checked copies have, and every such value is
   found.
2. A missing path is a vote for "absent". What couldn't be read is no vote, and is never called
   missing or deviant.
3. A server is reported at a path exactly when its copy was checked and differs from its group's
   consensus. Each such deviation is reported once, as lone or as shared with others.
4. The order in which servers are surveyed never changes the groups or the findings.
5. Masking hides only a server's own name and facts, and invents no difference: if a group's copies
   are identical, or were made from one template, they agree.
6. A survey changes nothing, and follows no link inside a server's folder.
