# Notes

## Open questions
- Should an unreadable folder be enough to keep a group from being an offshoot? Nobody can tell what's
  in it, so here it counts as one path at most. A role whose own files are all in such a folder can
  still look like an offshoot by its other differences. Otherwise one private folder, such as
  ssl/private, would hide every large rollout.

## Rules that must always hold
1. A consensus is a value that more than half of the checked copies have, and every such value is
   found.
2. A missing path is a vote for "absent". What couldn't be read is no vote, and is never called
   missing or deviant.
3. A server is reported at a path exactly when its copy was checked and differs from its group's
   consensus. Each such deviation is reported once, as lone or as shared with others.
4. The order in which servers are surveyed never changes the groups, the findings or the report.
5. Masking hides only a server's own name and facts, and invents no difference: copies that are
   identical, or were made from one template, agree, unless a commoner template fits some of them.
6. A survey changes nothing, and follows no link inside a server's folder.
7. A survey with an offshoot never says "no deviations" or exits with 0.
8. A path that couldn't be read, or that differs only by servers' own names and facts, is never what
   makes a group an offshoot.

## Other rules
- Within one group, a change on exactly half of the servers is disputed. A key for each server of a
  rollout is a lone deviation unless `--varies` names it.
- The majority stands, even when a clone made it. If two of three servers say "web1", and web3 says
  "web3", then web3 is odd. If one stray copy puts a rack's r1.conf on most of a group, the other
  racks' servers are said to lack it.
- A path's contents and mode are one value, so where the contents are disputed, an odd mode is only
  shown as one side of the dispute.
- A server that can't be read at all is ungrouped, so the exit code is 1.
- Owners, times, extended attributes, hard links and the mode of a server's own folder aren't
  compared, since collecting tends to change them.
- Pipes, sockets and devices are compared by kind, mode and device number, and never opened.
- A file whose contents can't be read, or that changes while it's read, casts no vote even on its
  mode. One that's removed during the survey is absent.
- An operand that's missing or isn't a folder is refused, and so are two with the same name.
- A file with a NUL byte is binary, and is neither masked nor shown as a diff.
- A name or a fact is masked only in its exact case, with no ASCII letter or digit on either side.
  The folder web1.example.com gives both `{fqdn}` and `{name}`, so no fact can have those labels.
- The template that fits the most copies of a file or a link masks them, and so on with the rest. In
  a tie, the one with the fewest masks wins. A copy that's like no other has all its own facts masked.
- A path that fits several masks takes the one that most servers have, so web1-to-web1 can be the
  others' `{name}-to-web1`. In a tie, the one with the most masks wins.
- A path stays unmasked if others have it word for word too, and its holders are at least as many as
  have its mask, or a majority of those that have either. It's masked after all if they all give it
  one mask, or each can give it a mask that more servers have.
- If all have both web1.pem and `{name}.pem`, web1's one file is judged as both, and can be reported
  as both. It counts as the second only if most of the other servers have that.
- Rows of `--facts` that are empty, or whose server isn't exactly a folder's name, are unused.
- Patterns match unmasked paths, and one that begins with # is no comment.
- Clusters merge, closest first, if their consensuses agree on at least half of the paths and differ
  at no more than the tolerance. A difference counts toward the tolerance only if at least two
  servers were seen on each side, so a single server needs only the half. One-of-a-kind copies
  don't count toward it where the other side shares a value, but do where it lacks the path.
- For grouping, a path that only one server has doesn't count, and one-of-a-kind values are alike.
  Remaining ties are broken by the servers' names.
- Two changes travel together if at least two servers have both, and those are a strict majority of
  the servers that have either and were checked for both. A rollout is a chain of such pairs.
- An offshoot has to be seen to agree with its earlier group on at least one path.
- A path that one group is known to have and the other to lack counts toward a role even if it
  couldn't be read. It's never listed as a difference, and counts toward nothing else.
- A path isn't a difference of an offshoot if the two groups agree on it once they're masked by
  themselves. `Nearest` goes by the whole fleet's masks, so it can count more paths than are listed.
