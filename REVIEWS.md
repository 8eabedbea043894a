# Reviews

## 2027-01-07, at 0196ecb
**No bug found.** All of this was tried on the built server:
- About 60 odd files, 22 odd names and 25 odd corrections, and each kind of caller on the datasets,
  members and keys: a teammate, a stranger, a removed member, a tablet and nobody.
- 445 generated datasets at spacings 2 to 90, with many ties and readings on the rim. Sampled counts
  and all levels matched a separate model, no lines crossed, and lines met the rim at opposite points.
- Two members making 1,200 corrections to datasets that share results, through five kills. Each
  result that was fetched fitted its kind and spacing, and the readings stayed. Also repeats, paging
  and `/events`.
- 100,000 readings at spacing 1 for 72 teams at once, with a restart, 20 MB files of awkward shapes,
  and a full quota of readings. A small dataset took 0.1 s beside 40 busy teams, and 15 s behind 72.
- A second server on the same data, which is refused, and a journal cut in half. After a clean stop
  that's refused too. After a kill, the server logs a warning and starts with the half that's left.

The pictures were parsed, and not looked at.

### For the owner to decide
1. **Should joining a team need consent?** Anyone who knows Cat's id, such as a former teammate, can
   add her to a team with the same name as her own. Her home page then shows two identical links,
   and an upload to the wrong one goes to that person. If they make her its lead and then leave, she
   can't leave it: 409, "A team needs a lead."
2. **Should a tablet's key end with its maker's role?** When one lead makes another a member, the
   second one's tablets get 401 from then on. Their keys vanish from the list, and the reply to the
   change doesn't mention them.
3. **Should the result and the spreadsheets warn of a coarse grid?** 10,000 beds 122/32 at spacing 10
   have a count of 0 at every node, and no levels. At spacing 5 the peak is 10,000. Only the
   picture says "Coarse grid".
4. **Should nodes have a quota?** A dataset of one reading at spacing 1 took 410 KB of disk, so a
   team's 10,000 would take 4 GB, and one member may found 20 teams. Only `TEAM_CODE` keeps strangers
   from doing that.
5. **Is 512 MB enough?** With 100,000 readings each, 64 teams uploading at once peaked at 258 MB, as
   README.md says. With notes that filled each file to 19.5 MB, 16 teams took 569 MB and 64 took
   1,276 MB. The server holds fewer bodies at once under a memory limit, which I couldn't set here, so
   try that before relying on 512 MB.

### Noticed
- An upload under an `Idempotency-Key` that an earlier upload used gets 409 `already_done`, even with
  a different file, which isn't saved. A tablet gets `key_reused` for that.
- A malformed query, such as `net.svg?dots=1&dots=1` or `datasets?limit=0`, gets 400 even from someone
  outside the team, where NOTES.md would suggest 404.

## 2027-01-07, at d77de0d
**One minor bug, which loses no data.** This review looked where the one above didn't, on the built
server:
- Pictures, painted by a small script and looked at: clusters, a cone, a girdle, the rim and a key of
  40 levels. In 150 generated nets, the shade at each of 21,243 nodes matched the key.
- The pages, with a browser's headers but no real browser: signing in, the forms, requests from
  another site, and the file names of downloads. Also 18 more odd files.
- Data saved by 94d018e and c9b33ce, each stopped and killed with jobs waiting. It opened, finished and
  took corrections, and sessions, keys and retries still worked. Those releases then refuse it.
- `/events` through a removal, a deletion, signing out and a shutdown. A key revoked in the middle of
  a submission, 20 copies of one retry at once, two leads leaving at once, and a 70-second upload.
- The quotas of datasets, keys and teams. 10,000 datasets and 15,000 corrections, sent behind large
  jobs, all finished in 30 s. One job finished through eight kills.
- Writes that fail for lack of room: uploads got 507, and those accepted finished once there was room.
  A flipped bit in a table gave 500 for one download, and no wrong one. A cut or missing table is refused.
- Up to 40 of each of the largest replies at once, which held up another team for 0.04 s at most.

### Bugs
1. **A retry of `POST /teams` is refused if its sender has just been added to another team.**
   - Input: Ann sends `POST /teams` with `{"name": "Moine"}` and `Idempotency-Key: k1`, and gets 201.
     Xan, who leads an unrelated team, sends `PUT /teams/:his/members/:ann` with `{"role": "member"}`.
     Ann sends her request again.
   - Right answer: 201 with the same team, as she gets without Xan's step. NOTES.md says that for a day
     "a retry gets the same team", and Ann has lost no rights.
   - What it did: 409 `already_done`, with no id. No second team is made, and `GET /teams` has hers.

### For the owner to decide
1. **Should the pages have a way to sign out, and show refusals?** A session lasts 30 days and no page
   ends it, which matters on a shared laptop. A wrong password or a bad row shows bare JSON. So does a
   teammate's link to a net when you're signed out, with no way to the sign-in form.
2. **Should README.md name `STET_MEMORY` and `HOSTS`?** The first sets the memory limit that question 5
   above needed. At `512M`, 64 teams uploading 19 MB each at once peaked at 366 MB, and one got 500
   `unsure`. Eight 19 MB pictures at once were all drawn, but of 40, 39 got 500 or 503. Without
   `HOSTS`, a request to a name such as contours.example.org gets 421.
3. **Should a lone CR between quotes refuse a file?** Elsewhere it does. Under `dip_direction,dip,note`,
   the rows `120,30,"` CR `130,40,"` LF are accepted as one reading, so 130/40 is dropped with no warning.
   That takes ditto marks and mixed line endings, and NOTES.md doesn't count a CR as ending a line.

### Noticed
- After signing out, an open `/events` went on for 26 s, and can send `changed` meanwhile. It ends at
  once for someone who's removed from the team.
- Account names may look alike, as `ann` does with a Latin and a Cyrillic `a`.
