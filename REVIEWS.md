# Reviews

The four bugs below have since been fixed, and "Not sure" about wires no longer stands the co-op down.
The other findings for the owner stay as they are.

## January 8, 2027, a second review, of a7c3d54

Two more bugs, both in kept jobs. The code hasn't changed since the review below, so its two bugs are
still open. "The ditch" is as it says there: kept as Job 1, with four Nos and all three messages told.

### Bugs

**1. A double press on "Take back" erases two marks, and a party that was told is never stood down.**

- Input: keep the ditch, and change the To milepost to 2.42. Mark the town's changed message told, as
  if by mistake, and double-click or double-tap its "Take back". Change the To milepost to 2.38, and
  mark the messages that are left told.
- Right: one mark goes, as with a single press. The town shows "Changed since told", and at 2.38 it
  gets a stand-down. README.md says that taking a mark back "brings back the one before, so a slip of
  the thumb doesn't forget what they really heard", and that a job is "Waiting" only if every party
  has been told its present message, or stood down.
- Seen: both of the town's marks go, with no notice and no Undo. At 2.38 only the engineer gets a
  stand-down. The job is then "Waiting", and closes, though the town last heard that the ditch is its
  job. That was with a mouse at 1280 wide, and with taps 150 and 300 ms apart at 390.

**2. An older "No" that's waiting to be saved overwrites a newer "Yes" from another tab.**

- Input: keep "Ditch at the town line" unanswered as Job 1, and the oak as Job 2, with its messages
  told. Fill the browser's storage. In the first tab, answer Job 1's four questions No, which wait
  under "Try again". In a second tab, delete Job 2 to make room, open Job 1, and answer Yes to "Is
  water, mud or ice reaching the road?". That saves. Press "Try again" in the first tab.
- Right: the Yes stays, since it's the last answer given, or the page says that the two disagree.
  README.md says that a new answer replaces the last, and that merging drops no answer "unless the
  later edit answers the same question". Here it was the earlier one.
- Seen: the first tab never shows the Yes. After "Try again", both tabs have four Nos, "No danger to
  traffic reported" and "0 to secure", with no notice, and a reload agrees. Unlike the first bug of
  the review below, no job is closed, and the danger that's lost had been saved.

### For the owner to decide

README.md or a ticket allows each of these, but each could hurt. All were seen.

- **A job under another job's live wires isn't told of them.** Keep "Oak across the road" with wires
  Yes. Enter a pothole at MP 1.872, 3 feet south. The oak is named with "Secure the site first", as
  any job in a lane would be, and without the list's "Wires". The pothole's message asks for a work
  order, with no word about keeping away.
- **"Not sure" about wires stands the co-op down.** Keep a tree at MP 3 to 3.005, south side, 18 to 26
  feet, with wires Yes, and mark its messages told. Press "Not sure" about the wires. The co-op's
  message is now "No part of that job concerns you now", though nobody has ruled the wires out.
- **A job can be closed with its wires never ruled out.** Keep the oak with wires "Not sure", mark it
  secured, and mark its messages told. It's "Waiting", and closes. Nobody has asked the co-op to come.
- **A shaky tap on the map replaces a kept job's ground.** With the ditch kept, touch the middle of the
  map at 390 wide, and let the finger slip 7 pixels. The 475 feet of ditch are saved as a spot at MP
  2.385, 0 to 3 feet south. A pinch that's too small to zoom moves it too. Undo brings it back, but
  only for ten seconds, and nothing else has the old mileposts.
- **"Open" under "Called in twice?" drops the call in hand, wires and all.** Keep the oak unanswered,
  load it again, answer Yes about wires, and press Open. The page says only "Job 1 opened.", and its
  wires are "Not sure". Answering any question then withdraws the Undo.

### What was tried, and held

All of it was on the released site in Chromium, at 1280 wide or with touch at 320 and 390.

- About 3,500 random presses and edits among answers, examples, marks, additions and Undo. Each
  question always showed one answer, and after every eighth step a reload showed the same desk.
- The record book: searches, each sort across both pages, and "Try" on all 38 records.
- The keyboard: arrows among answers, the slider's ends, typing in the middle of a field, and Enter
  repeated on Close and Delete. A double tap on Delete deletes nothing.
- Going back to a page that the browser had dropped, after another tab changed its job, and a restart.
- 21 odd texts in a milepost and in a distance, up to 200,000 characters, each through a reload.
- A half-typed date and then Today or an example, and Today in time zones from UTC−11 to UTC+14.
- A drag that ends off the map, a full pinch on it, what Copy copies, and the list in dark colors.

What README.md calls proved wasn't checked again, as this review's issue asked.

## January 8, 2027, of 1faf99d

Two bugs, both in kept jobs. "The ditch" is "Ditch at the town line" with all four questions answered
No, kept as Job 1, with its three messages marked told. It's "Waiting".

### Bugs

**1. A reported danger that's waiting to be saved is thrown away if another tab closes the job.**

- Input: keep the ditch, and show Jobs in a second tab. Fill the browser's storage. In the first tab,
  answer Yes to "Is water, mud or ice reaching the road?". It shows "Secure the site first", and the
  notice with "Try again". The second tab still lists Job 1 as "Waiting", so press Close there, which
  does save. In the first tab, press "Try again", and then Reopen.
- Right: the Yes is kept, or the page says that it was dropped. README.md says that an unsaved change
  "still shows in its own tab, advice and all", and is lost only if that tab is closed or reloaded.
  It also says that a hazard's "yes" goes only when it's answered differently.
- Seen: at the Close, the first tab goes back to No and "No danger to traffic reported". "Try again"
  takes the notice away, as if the change had been saved. The reopened job has four Nos and is
  "Waiting", with water on the road and nothing secured.

**2. A group can hide most of its jobs, with no way to page to them.**

- Input: keep "Oak across the road" 26 times, with wires Yes in Job 1. On Jobs, set "Secure the site"
  to 10 rows a page, and go to its third page. Delete Job 26.
- Right: all 25 jobs are listed, or can be paged to, with the wires first. README.md says that each
  open job is in a group on the list.
- Seen: the heading says "Secure the site (25)", but only Jobs 21 to 25 are listed. The page buttons
  and the choice of page size are gone, so the tree in the wires can't be reached. Deleting a job from
  the first page likewise leaves 10 of the 25. Going to another screen and back shows them all again.

### For the owner to decide

README.md or a ticket allows each of these, but each could hurt. All were seen.

- **An addition drops a driveway's Yes without a word.** With the ditch kept, enter a call at MP 2.355
  to 2.365, 20 to 24 feet, with Yes about the Okafor driveway. It's Okafor's. Add it: that ground is
  the county's, the job is still "Waiting", and Okafor gets no message. The Yes also loses to a "Not
  sure" that was pressed, but wins over one that wasn't, though they look the same. Should calls that
  disagree ask again?
- **An addition can change whose job the added ground is.** Keep a ditch at MP 2.37 to 2.385, south
  side, 17 to 27 feet, found October 31, 2026. A call at MP 2.38 to 2.4, found November 2, is the
  town's by AG-11. Once added it's the county's, and the page says only "Added to Job 1."
- **A reload loses an unsaved danger.** With the ditch kept and the storage full, answer Yes about
  water, and reload. The job is "Waiting" with "No danger to traffic reported", and the notice is gone.
- **One tree called in twice may not be named.** Keep a tree in the wires at MP 3, 20 feet from the
  center. A call at MP 3, 22 feet, shares no foot with it, so it shows nothing of that job or its
  wires. Calls that only meet end to end aren't named either.
- **A mistyped date can decide the job.** Typing 04/31 over a date in 2026 gets a notice, but leaves
  April 3 in force, which was only a step in the typing. And 2017 for 2027 gets no notice, and gives
  the town's 106 feet of the ditch to the county.
- **Two tabs that keep a job in the same millisecond lose one,** from the list and from its own tab,
  with no notice. That took a script. At 5 ms apart none was lost, unless the script kept a tab busy.

### What was tried, and held

All of it was in Chromium, at 1280 wide or with touch at 390.

- 600 forms and 63 additions at the edges of the records' ground, dates and seasons, against a
  separate model. Each party's square feet, the advice on the roadway and the offer to add all agreed.
- Odd mileposts, years of two digits, changing the kind of damage with dangers reported, a swipe over
  the map, and the printed layout.
- Double presses of Keep, Add, Undo, Open, Close, Reopen and Mark secured.
- Going back to a page, a frozen tab, a job deleted in another tab, and killing the browser.
- 200 jobs that each cover all of Mill Creek Road. The list opens in under two seconds.

### What's called proved

Six slips were planted together in a copy, and all 181 claims were still proved. The tests weren't run
on them. README.md now says that these parts are only tested.

- Answering one question erases all the other answers.
- Saving a change writes "deleted" in the job's place.
- Jobs 1 and 11 are stored under the same key.
- An addition is handed the second call in place of the kept job's form, and no secured mark.
- An unkept job's messages leave out the co-op's call to the wires.
- Merging two tabs' edits ignores a new From milepost.
