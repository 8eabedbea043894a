# Reviews

## 2027-01-07, at 0196ecb
**No bug found.** All of this was tried on the built server:
- About 60 odd files, 22 odd names and 25 odd corrections, and each kind of caller on the datasets,
  members and keys: a teammate, a stranger, a removed member, a tablet and nobody.
- 445 generated datasets at spacings 2 to 90, with many ties and readings on the rim. Sampled counts
  and all levels matched a separate model, no lines crossed, and lines met the rim at opposite points.
- Two members making 1,200 corrections to datasets that share results, through five kills. Each
  result that was fetched fitted its kind and spacing, and the readings stayed. Also repeats, paging
  and `/events`.
- 100,000 readings at spacing 1 for 72 teams at once, with a restart, 20 MB files of awkward shapes,
  and a full quota of readings. A small dataset took 0.1 s beside 40 busy teams, and 15 s behind 72.
- A second server on the same data, which is refused, and a journal cut in half. After a clean stop
  that's refused too. After a kill, the server logs a warning and starts with the half that's left.

The pictures were parsed, and not looked at.

### For the owner to decide
1. **Should joining a team need consent?** Anyone who knows Cat's id, such as a former teammate, can
   add her to a team with the same name as her own. Her home page then shows two identical links,
   and an upload to the wrong one goes to that person. If they make her its lead and then leave, she
   can't leave it: 409, "A team needs a lead."
2. **Should a tablet's key end with its maker's role?** When one lead makes another a member, the
   second one's tablets get 401 from then on. Their keys vanish from the list, and the reply to the
   change doesn't mention them.
3. **Should the result and the spreadsheets warn of a coarse grid?** 10,000 beds 122/32 at spacing 10
   have a count of 0 at every node, and no levels. At spacing 5 the peak is 10,000. Only the
   picture says "Coarse grid".
4. **Should nodes have a quota?** A dataset of one reading at spacing 1 took 410 KB of disk, so a
   team's 10,000 would take 4 GB, and one member may found 20 teams. Only `TEAM_CODE` keeps strangers
   from doing that.
5. **Is 512 MB enough?** With 100,000 readings each, 64 teams uploading at once peaked at 258 MB, as
   README.md says. With notes that filled each file to 19.5 MB, 16 teams took 569 MB and 64 took
   1,276 MB. The server holds fewer bodies at once under a memory limit, which I couldn't set here, so
   try that before relying on 512 MB.

### Noticed
- An upload under an `Idempotency-Key` that an earlier upload used gets 409 `already_done`, even with
  a different file, which isn't saved. A tablet gets `key_reused` for that.
- A malformed query, such as `net.svg?dots=1&dots=1` or `datasets?limit=0`, gets 400 even from someone
  outside the team, where NOTES.md would suggest 404.
