# Reviews

## 2027-01-08, after "Let me rename a switch" (9ebe9b0)

I read the code and its claims, and drove the page in Chromium and in the simulated browser. I tried
odd names, renames with other changes, two tabs, old held files, a second browser, full storage,
spoiled rows under each separator, odd dates, odd cells across two closes, and 30,000 carried rows
from up to 40 switches. I found four bugs, all about names, and saw each in Chromium.

Each case begins with an empty workbench and the default tariff. Rows come from North, under the
header `ref,seq,last,start,secs`, with its mapping saved.

### Bugs, worst first

**1. A call is billed twice if another tab renames its switch while its batch is being corrected.**

- **Input:** Add `A,1,Y,2027-01-04 10:00:00,90`, and open that batch. In a second tab, rename North
  to MAN-01. In the first, correct the reference from A to B, and save the batch.
- **Right:** One batch, and 90 s billed as `MAN-01,B`. It's still the same switch, and nobody else
  edited the batch. That's what happens if the second tab changes North's clock instead.
- **Seen:** "Pasted batch" stays as it was, and "Pasted batch (2)" is added. 180 s are billed, as
  `MAN-01,A` and `MAN-01,B`, with no warning. README.md saves an edit beside a batch that another
  tab has changed, but it also says that a rename leaves a batch's name and text alone.

**2. If a switch's name has a comma, a carried row with a stray quote doesn't hold its call.**

- **Input:** Add `A,1,Y,2027-01-04 10:00:00,90` and `A,1,Y,2027-01-04 10:00:00,30`, which are held
  as two versions. Rename North to `Leeds, East`, and close the run. In "Held from run 1", change
  `,30,` to `,"30,`, and save.
- **Right:** A stays held. README.md says that a jumbled row "holds each call of its switch whose
  reference is in any of its cells", and the ticket's case 5 allows a comma. Without the rename,
  120 s stay held.
- **Seen:** The disputed call is billed at 90 s. The held file gives the spoiled row to a switch
  `Leeds`, which doesn't exist, with `East` under `held_under`.

**3. A rename can leave a blank name.**

- **Input:** Add `A,1,Y,2027-01-04 10:00:00,90`. Rename North to one zero-width space (U+200B),
  which can come with text that's copied from a web page.
- **Right:** It's refused. The ticket's first "must hold" is that a rename never leaves a blank name,
  and "From switch" takes this one to be blank.
- **Seen:** It's saved, and the switch has no visible name on the page or in the billable file. No
  batch can be added from it: the dialog says "Choose one, or name a new one", and Save batch is
  disabled. `South` followed by U+200B is also saved beside South, and goes into the file like that.

**4. The call on show can change when a name and a clock are saved together.**

- **Input:** Add `A,1,Y,2027-01-04 10:00:00,90` and `B,1,Y,2027-01-04 17:59:30,90`. The page shows
  B. Without clicking a call, save the name MAN-01 and a clock that's behind by 0:01:00, in one
  visit, as in the ticket's case 3.
- **Right:** B stays. The ticket says "The call that I was looking at stays on show".
- **Seen:** The page shows A. B stays if it was clicked first, or if only the name is changed.

### For the owner to decide

README.md names the gaps in 1 to 4, and I saw each. It doesn't mention 5 and 6.

1. **Should a resend under an old name need more than a warning?** Bill B, close the run, rename
   North to MAN-01, and add B again from "North". It's billed again, under a new switch. Another
   browser gives no warning: there, an old held file and new batches are two switches.
2. **Should the page ask whose an old held file is, when it can't tell?** Close a run with A held,
   and remove the carried batch. Rename North to MAN-01, and South to North, and add run 1's held
   file. A's first fragment goes to the former South with no warning, so its ending from MAN-01
   doesn't release it.
3. **Should a resend whose time has moved be held?** With a reuse setting of 30, one that's an hour
   later is billed again. Correcting a mapping can do that too, with the very same text: bill
   `04/01/2027 10:00:00` as month first with a setting of 720, close the run, change to day first,
   and resend it.
4. **Should a duration's column with "ms" in its name be left unguessed?** Saving the guess for
   `duration_ms` bills 90000 as 25 hours.
5. **Can the billing system take an apostrophe?** The billable file guards against spreadsheet
   formulas, so the switch `-MAN` is written `'-MAN`, and the reference `+aB3x` is written `'+aB3x`.
   The page shows them without it, and the billing system matches on that column.
6. **Is this wait acceptable?** After switches are renamed in capitals alone (man-1 to MAN-1), each
   edit of a later carried batch is slow. With 30,000 rows in a release build, it took 3 s for 3
   switches, 8 s for 10, 16 to 22 s for 20 and 35 s for 40. With 20 wholly new names, it took 1.5 s.

## 2027-01-08, a second look at the same code (6a5aafb)

I left names alone, and drove a release build in Chromium. I tried batches with no header or two,
the tariff's form, blank markers, typing in the records, double presses, a frozen tab, going Back,
85 columns, 96 batches in a run, and 51 runs of 30,000 calls. I found five more bugs.

The proved rules held: 120 runs gave the same 1,584 billable lines as a model of my own, with random
tariffs, clocks, resends, reused references and time zones, and dates from 1971 to 2999.

Each case begins with an empty workbench and the default tariff. Rows come from North, with its
mapping saved and Y as the last marker.

### Bugs, worst first

**1. In a batch with no header, a first row with a cell too many is billed from the wrong cell.**

- **Input:** Add `Z,1,Y,2027-01-04 09:00:00,60` with no header, and map columns 1 to 5 as reference,
  fragment, marker, start and duration. Then add this batch:

      A,1,Y,2027-01-04 10:00:00,4021,900
      B,1,Y,2027-01-04 11:00:00,60
      C,1,Y,2027-01-04 12:00:00,30

- **Right:** A is held, and B and C are billed, as happens if A's row comes second. README.md allows
  a batch with no header, and says that a row with a cell too many is "billed only from what you
  type". This is the very row of the ticket "Bill nothing on a guess" (a5c3d23), in its case 3.
- **Seen:** A is billed for 4,021 s, and the run can close. B and C are held as jumbled, with "The
  row has 5 cells, not 6". So every warning is about a good row.
- **Also:** A first row of `A,?,Y,2027-01-04 10:00:00,90.5` is taken for a header. It's in no table
  and not in the held file, and the batch's good rows are unreadable. That run can't close.

**2. Rows under a second header in other capitals are read by the first header's columns.**

- **Input:** Add this as one batch, with `secs` as the duration:

      ref,seq,last,start,secs,ring
      A,1,Y,2027-01-04 10:00:00,90,4
      REF,SEQ,LAST,START,RING,SECS
      B,1,Y,2027-01-04 11:00:00,5,900

- **Right:** B is held, as it is if that header is in lower case. README.md says "Under a header
  with some of its names changed or moved, rows are unreadable".
- **Seen:** B is billed for 5 s, where it lasted 900, and the run can close. Only the header's own
  line is held. `CallRef,SeqNo,Last,Start,Ring,Secs` does the same. If it's the caller's and the
  called number's columns that have changed places, the billable line has them the wrong way round.

**3. After 1.5 million billed calls, a close isn't saved. The tab begins to crash well before that.**

- **Input:** Add 30,000 new calls and close the run, again and again. The header is
  `ref,seq,last,start,secs,caller,called`, and each call is one row, such as
  `C10000000,1,Y,2027-01-04 00:00:00,30,02079461000,07700901000`.
- **Right:** A run that's shown as closed stays closed, or else the page refuses to close it and says
  why. README.md says that billed calls are "remembered for good". It warns of delay and of memory,
  but has the page still working after 52 runs of this size.
- **Seen:** Run 51 is listed under Closed runs, and its billable file can be downloaded. The page
  says "Something went wrong", and not that the close wasn't saved. In a new tab, run 51 is open
  again, and its 5,385,000 s can be billed a second time. That happened at each of four tries, so no
  later run can be closed for good.
- **Also:** With no reload, the tab crashed while closing run 19. With a reload after each run, it
  first crashed at run 32, and then in nearly every run from 39 on. Each crash lost just the change
  that was being made. With a new tab every few runs, and later for each step, there was no crash.

**4. A jumbled row doesn't hold a call whose reference has a semicolon or a bar in it.**

- **Input:** Add this batch, whose last row has a cell too many:

      name,ref,seq,last,start,secs
      Lee,a1;b7,1,Y,2027-01-04 10:00:00,90
      Lee, J,a1;b7,1,Y,2027-01-04 10:00:00,30

- **Right:** The call is held, as it is with the reference `a1-b7`. README.md says that a jumbled
  row "holds each call of its switch whose reference is in any of its cells".
- **Seen:** The disputed call is billed at 90 s. It's the same with `a1|b7`.

**5. The Tab key types spaces in a batch that's separated by tabs.**

- **Input:** Add a batch with tabs between its cells, under `ref seq last start secs`, in which one
  row lacks its duration. Click that row's source under Held, press Tab, type 90, and save.
- **Right:** The row is mended, and 90 s are billed. The dialog says that tabs work, and keeps the
  Tab key for the records.
- **Seen:** Two spaces go in, and the row is still held, with "The row has 4 cells, not 5".

### For the owner to decide

I saw each of these. README.md names the gaps in 1 to 5, and doesn't mention 6 and 7.

1. **Should the advice to give a call a new reference come with a warning?** With the setting at
   never, bill A on Monday and close. Tuesday's A is held, so make it A2, as the page suggests, and
   close. Set 60 minutes, and resend Tuesday's row as it first came. It's billed again, as A.
2. **Should a dialog that another tab has overtaken say so?** Open North's dialog, and correct its
   clock in a second tab. Saving just a reuse setting in the first takes the clock back, and changed
   a call's band. And if the second tab closes the run while a batch's reference is being corrected,
   saving that batch bills the call again in the next run.
3. **Should a mended row be billed with no parties?** Fill in the five cells that a jumbled row asks
   for. Its billable line has no caller or called number, though its text has both.
4. **Should a time with an offset be banded by UTC?** `2027-07-05T08:30:00+01:00` is billed off-peak,
   at 07:30, and `2027-01-04T08:30:00+00:00` at peak. No one correction suits both seasons.
5. **Should a real switch take over one of the sample's?** On the sample day, paste your own rows
   under Valley's header. Valley is filled in, and there's no offer to clear the sample and no
   mapping to save. After Clear the sample, your 17:30 call is still billed off-peak, at 18:30.
6. **Should a second Enter save a guess?** Enter in "From switch" saves the batch, and Enter again
   saves the mapping that has just opened, read or not.
7. **Should a file that's cut short be noticed?** If its last row ends `,9` for `,900`, 9 s are
   billed. After a close, the whole row is held as already billed, and the advice is about reuse.
