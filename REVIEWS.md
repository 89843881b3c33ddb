# Reviews

## 2027-01-08, after "Let me rename a switch" (9ebe9b0)

I read the code and its claims, and drove the page in Chromium and in the simulated browser. I tried
odd names, renames with other changes, two tabs, old held files, a second browser, full storage,
spoiled rows under each separator, odd dates, odd cells across two closes, and 30,000 carried rows
from up to 40 switches. I found four bugs, all about names, and saw each in Chromium.

Each case begins with an empty workbench and the default tariff. Rows come from North, under the
header `ref,seq,last,start,secs`, with its mapping saved.

### Bugs, worst first

**1. A call is billed twice if another tab renames its switch while its batch is being corrected.**

- **Input:** Add `A,1,Y,2027-01-04 10:00:00,90`, and open that batch. In a second tab, rename North
  to MAN-01. In the first, correct the reference from A to B, and save the batch.
- **Right:** One batch, and 90 s billed as `MAN-01,B`. It's still the same switch, and nobody else
  edited the batch. That's what happens if the second tab changes North's clock instead.
- **Seen:** "Pasted batch" stays as it was, and "Pasted batch (2)" is added. 180 s are billed, as
  `MAN-01,A` and `MAN-01,B`, with no warning. README.md saves an edit beside a batch that another
  tab has changed, but it also says that a rename leaves a batch's name and text alone.

**2. If a switch's name has a comma, a carried row with a stray quote doesn't hold its call.**

- **Input:** Add `A,1,Y,2027-01-04 10:00:00,90` and `A,1,Y,2027-01-04 10:00:00,30`, which are held
  as two versions. Rename North to `Leeds, East`, and close the run. In "Held from run 1", change
  `,30,` to `,"30,`, and save.
- **Right:** A stays held. README.md says that a jumbled row "holds each call of its switch whose
  reference is in any of its cells", and the ticket's case 5 allows a comma. Without the rename,
  120 s stay held.
- **Seen:** The disputed call is billed at 90 s. The held file gives the spoiled row to a switch
  `Leeds`, which doesn't exist, with `East` under `held_under`.

**3. A rename can leave a blank name.**

- **Input:** Add `A,1,Y,2027-01-04 10:00:00,90`. Rename North to one zero-width space (U+200B),
  which can come with text that's copied from a web page.
- **Right:** It's refused. The ticket's first "must hold" is that a rename never leaves a blank name,
  and "From switch" takes this one to be blank.
- **Seen:** It's saved, and the switch has no visible name on the page or in the billable file. No
  batch can be added from it: the dialog says "Choose one, or name a new one", and Save batch is
  disabled. `South` followed by U+200B is also saved beside South, and goes into the file like that.

**4. The call on show can change when a name and a clock are saved together.**

- **Input:** Add `A,1,Y,2027-01-04 10:00:00,90` and `B,1,Y,2027-01-04 17:59:30,90`. The page shows
  B. Without clicking a call, save the name MAN-01 and a clock that's behind by 0:01:00, in one
  visit, as in the ticket's case 3.
- **Right:** B stays. The ticket says "The call that I was looking at stays on show".
- **Seen:** The page shows A. B stays if it was clicked first, or if only the name is changed.

### For the owner to decide

README.md names the gaps in 1 to 4, and I saw each. It doesn't mention 5 and 6.

1. **Should a resend under an old name need more than a warning?** Bill B, close the run, rename
   North to MAN-01, and add B again from "North". It's billed again, under a new switch. Another
   browser gives no warning: there, an old held file and new batches are two switches.
2. **Should the page ask whose an old held file is, when it can't tell?** Close a run with A held,
   and remove the carried batch. Rename North to MAN-01, and South to North, and add run 1's held
   file. A's first fragment goes to the former South with no warning, so its ending from MAN-01
   doesn't release it.
3. **Should a resend whose time has moved be held?** With a reuse setting of 30, one that's an hour
   later is billed again. Correcting a mapping can do that too, with the very same text: bill
   `04/01/2027 10:00:00` as month first with a setting of 720, close the run, change to day first,
   and resend it.
4. **Should a duration's column with "ms" in its name be left unguessed?** Saving the guess for
   `duration_ms` bills 90000 as 25 hours.
5. **Can the billing system take an apostrophe?** The billable file guards against spreadsheet
   formulas, so the switch `-MAN` is written `'-MAN`, and the reference `+aB3x` is written `'+aB3x`.
   The page shows them without it, and the billing system matches on that column.
6. **Is this wait acceptable?** After switches are renamed in capitals alone (man-1 to MAN-1), each
   edit of a later carried batch is slow. With 30,000 rows in a release build, it took 3 s for 3
   switches, 8 s for 10, 16 to 22 s for 20 and 35 s for 40. With 20 wholly new names, it took 1.5 s.
