# Reviews

## January 8, 2027, of 1faf99d

Two bugs, both in kept jobs. "The ditch" is "Ditch at the town line" with all four questions answered
No, kept as Job 1, with its three messages marked told. It's "Waiting".

### Bugs

**1. A reported danger that's waiting to be saved is thrown away if another tab closes the job.**

- Input: keep the ditch, and show Jobs in a second tab. Fill the browser's storage. In the first tab,
  answer Yes to "Is water, mud or ice reaching the road?". It shows "Secure the site first", and the
  notice with "Try again". The second tab still lists Job 1 as "Waiting", so press Close there, which
  does save. In the first tab, press "Try again", and then Reopen.
- Right: the Yes is kept, or the page says that it was dropped. README.md says that an unsaved change
  "still shows in its own tab, advice and all", and is lost only if that tab is closed or reloaded.
  It also says that a hazard's "yes" goes only when it's answered differently.
- Seen: at the Close, the first tab goes back to No and "No danger to traffic reported". "Try again"
  takes the notice away, as if the change had been saved. The reopened job has four Nos and is
  "Waiting", with water on the road and nothing secured.

**2. A group can hide most of its jobs, with no way to page to them.**

- Input: keep "Oak across the road" 26 times, with wires Yes in Job 1. On Jobs, set "Secure the site"
  to 10 rows a page, and go to its third page. Delete Job 26.
- Right: all 25 jobs are listed, or can be paged to, with the wires first. README.md says that each
  open job is in a group on the list.
- Seen: the heading says "Secure the site (25)", but only Jobs 21 to 25 are listed. The page buttons
  and the choice of page size are gone, so the tree in the wires can't be reached. Deleting a job from
  the first page likewise leaves 10 of the 25. Going to another screen and back shows them all again.

### For the owner to decide

README.md or a ticket allows each of these, but each could hurt. All were seen.

- **An addition drops a driveway's Yes without a word.** With the ditch kept, enter a call at MP 2.355
  to 2.365, 20 to 24 feet, with Yes about the Okafor driveway. It's Okafor's. Add it: that ground is
  the county's, the job is still "Waiting", and Okafor gets no message. The Yes also loses to a "Not
  sure" that was pressed, but wins over one that wasn't, though they look the same. Should calls that
  disagree ask again?
- **An addition can change whose job the added ground is.** Keep a ditch at MP 2.37 to 2.385, south
  side, 17 to 27 feet, found October 31, 2026. A call at MP 2.38 to 2.4, found November 2, is the
  town's by AG-11. Once added it's the county's, and the page says only "Added to Job 1."
- **A reload loses an unsaved danger.** With the ditch kept and the storage full, answer Yes about
  water, and reload. The job is "Waiting" with "No danger to traffic reported", and the notice is gone.
- **One tree called in twice may not be named.** Keep a tree in the wires at MP 3, 20 feet from the
  center. A call at MP 3, 22 feet, shares no foot with it, so it shows nothing of that job or its
  wires. Calls that only meet end to end aren't named either.
- **A mistyped date can decide the job.** Typing 04/31 over a date in 2026 gets a notice, but leaves
  April 3 in force, which was only a step in the typing. And 2017 for 2027 gets no notice, and gives
  the town's 106 feet of the ditch to the county.
- **Two tabs that keep a job in the same millisecond lose one,** from the list and from its own tab,
  with no notice. That took a script. At 5 ms apart none was lost, unless the script kept a tab busy.

### What was tried, and held

All of it was in Chromium, at 1280 wide or with touch at 390.

- 600 forms and 63 additions at the edges of the records' ground, dates and seasons, against a
  separate model. Each party's square feet, the advice on the roadway and the offer to add all agreed.
- Odd mileposts, years of two digits, changing the kind of damage with dangers reported, a swipe over
  the map, and the printed layout.
- Double presses of Keep, Add, Undo, Open, Close, Reopen and Mark secured.
- Going back to a page, a frozen tab, a job deleted in another tab, and killing the browser.
- 200 jobs that each cover all of Mill Creek Road. The list opens in under two seconds.

### What's called proved

Six slips were planted together in a copy, and all 181 claims were still proved. The tests weren't run
on them. README.md now says that these parts are only tested.

- Answering one question erases all the other answers.
- Saving a change writes "deleted" in the job's place.
- Jobs 1 and 11 are stored under the same key.
- An addition is handed the second call in place of the kept job's form, and no secured mark.
- An unkept job's messages leave out the co-op's call to the wires.
- Merging two tabs' edits ignores a new From milepost.
