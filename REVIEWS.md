# Reviews

## 9 January 2027, of 58589ff

I read the rules and the views, and used the page in Chromium with real keys and clicks. Each bug was seen in the site that `stet build` makes, with the browser in English. Today was 9 January 2027.

These were right: 864 cells and 61 proposals of 12 random herds, against a separate calculation; calvings 289, 290, 330 and 331 days after a service; reopening by a double click, and after a calving; replacing a herd, and getting it back by Undo and from its download; odd tags and names in a download; repeated columns and uneven rows in a file; a service from another tab while a calving was being typed; full storage; the grid's scrolling and keys with 300 cows, some served; the grid's tags and marks in windows from 390 to 1,400 pixels wide; and a herd of 6,000.

### Bugs, worst first

Each starts by opening this herd, in which A2 is S's daughter.

    Tag,Sex,Born,Sire,Dam,Founder,Active,Doses
    M,cow,2010-01-01,,,yes,no,
    S,bull,2010-01-01,,,yes,yes,2
    T,bull,2010-01-01,,,yes,no,
    A1,cow,2020-01-01,,M,no,yes,
    A2,cow,2021-06-01,S,M,no,yes,

**1. After a tag is corrected under Herd, the next thing typed can overwrite another animal's record.**

- *Input.* Sort by Tag. Click A1's tag, type A3 and press Tab. Press the right arrow three times, to reach Sire, type T and press Enter.
- *Right answer.* A3's sire is T, and A2 is unchanged. Tab moves along the animal's own row, as it does when a corrected birth date moves that row.
- *What it did.* The cursor went to A2's row, and her sire S was replaced by T, with no message. A3 still has no sire. The plan then proposes S for his own daughter A2, as "0% Unrelated".
- *With a search, in the usual order.* On the example farm, search for IT22, correct Nuvola's tag to IT9940, press Tab, type Neve and press Enter. Mora is renamed Neve.
- *With the mouse, in the usual order.* Type 2019-01-01 in A2's Born and, without pressing Enter, double-click A1's Name. Type Bea and press Enter. The rows change places under the pointer, and A2 is named Bea.

**2. The form for a new animal drops a birth date with a short year, and adds the animal anyway.**

- *Input.* Under Herd, type the tag N, the birth date 06/05/26, which the field holds as 0026-06-05, and the dam A1. Press Enter.
- *Right answer.* It's refused, and stays in the form to be corrected. README.md says that a birth date in the future or before 1900 is refused. The year 1026 is refused, and the calving form stops at 26 with "Enter the year in full."
- *What it did.* It said "Added N.", and saved her with Born "Unknown". The plan then proposes S for this seven-month-old calf. A second notice said "This page has changed, and your text may not have been saved. You had typed: “0026-06-05”", which doesn't say that her date is missing. The years 0202 and 20266 are dropped in the same way.

**3. Doses typed with a comma or a space become a larger number.** This one is small, since the field shows the number that it took.

- *Input.* Under Plan, type 2,5 key by key in S's doses, and press Enter.
- *Right answer.* He still has 2, and the page says so. README.md says that anything but a whole number changes nothing.
- *What it did.* It saved 25 doses, with no message. "5 6" saved 56.

### For the owner to decide

I saw each of these. They follow from a rule or a gap that README.md gives, but could hurt.

1. **Should a calving warn of an Empty service that could also be the sire?** Serve a cow by S on 2026-01-01, mark her Empty, and serve her by T on 2026-01-21. She calves on 2026-11-07, which is 310 days after S and 290 after T. The page names T and doesn't mention S, and S's service can no longer be reopened. If the Empty was wrong, the heifer reads a certain 0% with her real sire.
2. **Should a row's Accept stop if her own typing has just changed its bull?** A row proposed S, at 6.25%. I typed a limit of 5 and clicked that row's Accept. It planned another bull, at "? Uncertain", who wasn't in the row when I pressed. Typing a bull's doses can do the same. When another tab changes a proposal, the page stops and says so.
3. **Should a calf in the herd stop a reopening?** Only a recorded calving does. With a calf born 2026-11-07 listed under Herd, her dam's service of 2026-01-01 is reopened, and reads Overdue. Deleting a Calved service also lets her earlier ones be reopened, though its calf is still in the herd.
4. **Should a file be refused if it has an open service from before that cow's calving?** One with her service of 2025-06-01 as served, and a calving on 2026-11-07, opens without a word, and shows her as Served and Overdue.
5. **Should a calving close a service that's too recent to be its cause?** Serve a cow on 2026-01-01 and again on 2026-12-28. Record her November calving late, and leave the date at today. Both services read Calved, the second after 12 days, and Reopen is only for Empty ones. The page only says that the sire is missing.
6. **Should a parent that nearly matches a listed tag be queried?** With Nerone listed as IT01, the sires "IT-01" and "Nerone IT01" are added as new ancestors, and the page says so. He's then proposed for both daughters, as "? Uncertain". The second spelling is how the herd table shows him.
7. **Should the herd table show a named parent's whole tag?** At 1,400 pixels it reads "Masaniello IT061990…", so two parents with one name would look alike.
8. **Is a wait acceptable with very many bulls in stock?** With 1,800 cows and 200 bulls who all have doses, opening the plan and accepting one proposal each froze the page for over 20 seconds. With 20 such bulls, or 540 cows and 60 bulls, each took about a second or less.
