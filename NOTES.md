# Notes

## Open questions
- Where does an unfinished rollout end, and a separate group begin? Both are servers that share
  differences from the rest, and the spec draws no line. Here the line is `--tolerance`, so a larger
  rollout is shown as a nearby group and not as a finding, and a smaller role as a rollout.
- If two of three servers say "web1", and web3 says "web3", who is odd? Here it's web3, since most
  have that line word for word. From four servers up, it's the clone of web1.
- Are a path's contents and mode voted on together or apart? Here they're one value, so a consensus
  is always a copy that most servers really have.

## Rules that must always hold
1. A consensus is a value that more than half of the checked copies have, and every such value is
   found.
2. A missing path is a vote for "absent". What couldn't be read is no vote, and is never called
   missing or deviant.
3. A server is reported at a path exactly when its copy was checked and differs from its group's
   consensus. Each such deviation is reported once, as lone or as shared with others.
4. The order in which servers are surveyed never changes the groups or the findings.
5. Masking hides only a server's own name and facts, and invents no difference: if a group's copies
   are identical, or were made from one template, they agree.
6. A survey changes nothing, and follows no link inside a server's folder.

## Other rules
- Owners, times, extended attributes, hard links and the mode of a server's own folder aren't
  compared, since collecting tends to change them.
- Pipes, sockets and devices are compared by kind, mode and device number, and never opened.
- A file whose contents can't be read, or that changes while it's read, casts no vote even on its
  mode. One that's removed during the survey is absent.
- An operand that's missing or isn't a folder is refused, and so are two with the same name.
- A file with a NUL byte is binary, and is neither masked nor shown as a diff.
- A name or a fact is masked only in its exact case, with no letter or digit on either side. The
  folder web1.example.com gives both `{fqdn}` and `{name}`, so no fact can have those labels.
- Copies that fit the commonest template are masked as it is. Otherwise a line or a path that names
  its server stays unmasked if other servers have it word for word too, and those copies are a
  majority, or at least as many as have their own name there.
- A path that fits several masks takes the one that most servers have, so web1-to-web1 can be the
  others' `{name}-to-web1`. One that would stay unmasked is masked after all if some servers lack
  it, and each that has it can read it as a mask that every server has.
- Rows of `--facts` for servers that aren't surveyed are unused. Patterns match unmasked paths.
- Clusters merge, closest first, if their consensuses agree on at least half of the paths and differ
  at no more than the tolerance. A difference counts toward the tolerance only if at least two
  servers were seen on each side, so a single server needs only the half.
- For grouping, a path that only one server has doesn't count, and one-of-a-kind values are alike.
  Remaining ties are broken by the servers' names.
- Two changes travel together if at least two servers have both, and those are a strict majority of
  the servers that have either and were checked for both. A rollout is a chain of such pairs.
