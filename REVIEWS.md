# Reviews

The five bugs below have since been fixed. The owner has answered the questions too: a refused edit now stays in its cell, and the rest stays as it is. README.md gives the limits that follow.

## 9 January 2027, of 58589ff

I read the rules and the views, and used the page in Chromium with real keys and clicks. Each bug was seen in the site that `stet build` makes, with the browser in English. Today was 9 January 2027.

These were right: 864 cells and 61 proposals of 12 random herds, against a separate calculation; calvings 289, 290, 330 and 331 days after a service; reopening by a double click, and after a calving; replacing a herd, and getting it back by Undo and from its download; odd tags and names in a download; repeated columns and uneven rows in a file; a service from another tab while a calving was being typed; full storage; the grid's scrolling and keys with 300 cows, some served; the grid's tags and marks in windows from 390 to 1,400 pixels wide; and a herd of 6,000.

### Bugs, worst first

Each starts by opening this herd, in which A2 is S's daughter.

    Tag,Sex,Born,Sire,Dam,Founder,Active,Doses
    M,cow,2010-01-01,,,yes,no,
    S,bull,2010-01-01,,,yes,yes,2
    T,bull,2010-01-01,,,yes,no,
    A1,cow,2020-01-01,,M,no,yes,
    A2,cow,2021-06-01,S,M,no,yes,

**1. After a tag is corrected under Herd, the next thing typed can overwrite another animal's record.**

- *Input.* Sort by Tag. Click A1's tag, type A3 and press Tab. Press the right arrow three times, to reach Sire, type T and press Enter.
- *Right answer.* A3's sire is T, and A2 is unchanged. Tab moves along the animal's own row, as it does when a corrected birth date moves that row.
- *What it did.* The cursor went to A2's row, and her sire S was replaced by T, with no message. A3 still has no sire. The plan then proposes S for his own daughter A2, as "0% Unrelated".
- *With a search, in the usual order.* On the example farm, search for IT22, correct Nuvola's tag to IT9940, press Tab, type Neve and press Enter. Mora is renamed Neve.
- *With the mouse, in the usual order.* Type 2019-01-01 in A2's Born and, without pressing Enter, double-click A1's Name. Type Bea and press Enter. The rows change places under the pointer, and A2 is named Bea.

**2. The form for a new animal drops a birth date with a short year, and adds the animal anyway.**

- *Input.* Under Herd, type the tag N, the birth date 06/05/26, which the field holds as 0026-06-05, and the dam A1. Press Enter.
- *Right answer.* It's refused, and stays in the form to be corrected. README.md says that a birth date in the future or before 1900 is refused. The year 1026 is refused, and the calving form stops at 26 with "Enter the year in full."
- *What it did.* It said "Added N.", and saved her with Born "Unknown". The plan then proposes S for this seven-month-old calf. A second notice said "This page has changed, and your text may not have been saved. You had typed: “0026-06-05”", which doesn't say that her date is missing. The years 0202 and 20266 are dropped in the same way.

**3. Doses typed with a comma or a space become a larger number.** This one is small, since the field shows the number that it took.

- *Input.* Under Plan, type 2,5 key by key in S's doses, and press Enter.
- *Right answer.* He still has 2, and the page says so. README.md says that anything but a whole number changes nothing.
- *What it did.* It saved 25 doses, with no message. "5 6" saved 56.

### For the owner to decide

I saw each of these. They follow from a rule or a gap that README.md gives, but could hurt.

1. **Should a calving warn of an Empty service that could also be the sire?** Serve a cow by S on 2026-01-01, mark her Empty, and serve her by T on 2026-01-21. She calves on 2026-11-07, which is 310 days after S and 290 after T. The page names T and doesn't mention S, and S's service can no longer be reopened. If the Empty was wrong, the heifer reads a certain 0% with her real sire.
2. **Should a row's Accept stop if her own typing has just changed its bull?** A row proposed S, at 6.25%. I typed a limit of 5 and clicked that row's Accept. It planned another bull, at "? Uncertain", who wasn't in the row when I pressed. Typing a bull's doses can do the same. When another tab changes a proposal, the page stops and says so.
3. **Should a calf in the herd stop a reopening?** Only a recorded calving does. With a calf born 2026-11-07 listed under Herd, her dam's service of 2026-01-01 is reopened, and reads Overdue. Deleting a Calved service also lets her earlier ones be reopened, though its calf is still in the herd.
4. **Should a file be refused if it has an open service from before that cow's calving?** One with her service of 2025-06-01 as served, and a calving on 2026-11-07, opens without a word, and shows her as Served and Overdue.
5. **Should a calving close a service that's too recent to be its cause?** Serve a cow on 2026-01-01 and again on 2026-12-28. Record her November calving late, and leave the date at today. Both services read Calved, the second after 12 days, and Reopen is only for Empty ones. The page only says that the sire is missing.
6. **Should a parent that nearly matches a listed tag be queried?** With Nerone listed as IT01, the sires "IT-01" and "Nerone IT01" are added as new ancestors, and the page says so. He's then proposed for both daughters, as "? Uncertain". The second spelling is how the herd table shows him.
7. **Should the herd table show a named parent's whole tag?** At 1,400 pixels it reads "Masaniello IT061990…", so two parents with one name would look alike.
8. **Is a wait acceptable with very many bulls in stock?** With 1,800 cows and 200 bulls who all have doses, opening the plan and accepting one proposal each froze the page for over 20 seconds. With 20 such bulls, or 540 cows and 60 bulls, each took about a second or less.

## 9 January 2027, a second look, at 7d5376b

The code hasn't changed since the review above, so its bugs still stand. I looked where it didn't, with real keys, clicks and taps, in Chromium on the site that `stet build` makes. The window was 1,400 by 900 pixels unless it was a phone's.

These were right: the ancestors, parts and routes of 96 traces, and the shares of 133 bloodlines, against a separate calculation on eight random herds with gaps; 19 spellings of a date in a Born cell, with the browser's language British, American and Italian; dates in four time zones; copying, pasting, Delete, and removing ticked rows after a search; an open edit that's scrolled out of sight; files with semicolons, tabs, old Mac line ends or Italian headings; odd tags in the grid; double clicks and double taps on the service dialogs; and herds of 2,000 with parents given by name, or with 60 years of close breeding. With 820 active bulls who have no doses, the grid took four seconds to open.

### Bugs, worst first

Both follow an edit that's refused under Herd. Unlike the first bug above, they need no sort, search or row that changes its place. Each input starts by opening this herd, in which A2 is S's daughter.

    Tag,Sex,Born,Sire,Dam,Founder,Active,Doses
    M,cow,2010-01-01,,,yes,no,
    S,bull,2010-01-01,,,yes,yes,2
    T,bull,2010-01-01,,,yes,no,
    A1,cow,2022-01-01,,M,no,yes,
    A2,cow,2020-01-01,S,M,no,yes,
    B,cow,2019-03-04,,,yes,yes,

**1. When an edit is refused, the cursor moves on anyway, so typing it again overwrites the next animal's record.**

- *Input.* Click A1's Sire, type M and press Enter. The page says "M has to be a bull to be the sire of A1." Type T and press Enter.
- *Right answer.* A1's sire is T, and A2 is unchanged. A refused entry stays to be corrected everywhere else: in the form for a new animal, and in this same table when the date is 31/2/2023.
- *What it did.* The cursor had moved down to A2, while the message was about A1. Her sire S was replaced by T, and the message went away, as if A1 had been put right. A1 still has no sire. The plan then proposes S for his own daughter A2, as "0% Unrelated".
- *With a date.* Type 1/2/2032 in A1's Born, press Enter, and after the refusal type 1/2/2023 and press Enter. A2's birth date is replaced.
- *With Tab.* Type A2 in A1's Tag, press Tab, and after the refusal type A3 and press Enter. She keeps the tag A1, and is named A3.

**2. A refusal's message pushes the table down as it comes, and up as it goes, so a double click opens another animal's cell.**

- *Input.* Double-click A1's Sire and type M. Without pressing Enter, double-click B's Name, type Bea and press Enter.
- *Right answer.* B is named Bea, as she is when the sire that was typed is T.
- *What it did.* The table moved between the two clicks, and A1, two rows up, was named Bea. The refusal of her sire then went away too.
- *As the message goes.* Have M refused as A1's sire, with Enter. Double-click that cell again and type T. Without pressing Enter, double-click A2's Name, type Bea and press Enter. M, two rows down, is named Bea.

### For the owner to decide

I saw each of these. They could be meant, but could hurt.

1. **Should a refusal stay up until it's been dealt with?** Type 1/2/2032 in A1's Born, press Tab, type the sire T and press Enter. The sire is saved, the date isn't, and the refusal is gone. Someone who's copying from paper may never see it. On a phone held sideways, 800 by 360, a refusal can also appear above the top of the screen.
2. **Should the page warn when a corrected pedigree puts a planned mating over the limit?** Accept both proposals, and then give A1 the sire S. Nothing is said, and she stays planned with her father. Her row in the plan reads "25% Over the limit", but "Serve all planned cows" warns only once it has recorded them.
3. **Should two bulls with one name be queried, if one's tag is that name?** Add a heifer with the sire Nerone and the dam B. Fill in the new NERONE row's blank name as Nerone, and make it a founder. Add the real Nerone, IT01, as a founder with five doses. Naming the first row counts as saying that they're two animals, so nothing is joined or held. He's proposed for his daughter, as "0% Unrelated".
4. **Should planning or serving a calf get a warning?** A heifer born on 2026-12-01, and so under six weeks old, was planned and served without a word, and is due on 15 Nov 2027. Only proposals look at her age, so a slip in a tag isn't caught.
5. **Should Undo say what it took back?** Add N1, and begin typing N2. Choose Bull by mistake, and press Ctrl+Z in that field. It still reads Bull, and N1 is taken out of the herd with no message. Once N2 is added, Redo can't bring her back.
6. **Should a second Enter on Delete be ignored, as a second click is?** Under Services, the focus can pass to the Delete of another cow's service, so two presses deleted two services. The page names both, and each can be undone.
