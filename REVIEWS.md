# Reviews

## 9 January 2027, at cc2a1aa

### What I tried
- **On the built server:** a stranger's calls, 1,500 moves from eight callers at once and then a kill and a restart, the edges of weeks, crates, dates and prices, 1,000 offers of the largest size, a second server on the same data, and a log that was cut short.
- **In scenes, through the page:** moves that were pressed twice, sent offline, repeated or left without a reply, and odd addresses for that screen. I left drafts of offers, needs and signings across a reload, a move or a week's end. I also tried two managers disabling each other at once, inviting someone who has already joined, and a formula as a grower's name in the spreadsheet. I looked at the overview, the amending screen and a phone's moving screen in Chromium.

I found no wrong shortage, credit or cost, no move that lost a crate or was made twice, and no way round a second look or a role.

### Bugs, worst first
Each starts in week 9 of 2027. Strawberries need 100 crates in each of W10 to W14, and Ferme Dubois offers 80 in W10 and 60 in W12.

1. **A new offer that's left and resumed can be saved for the wrong grower.**
   - Input: add the growers Ferme Alpha and Ferme Beta. On Alpha's screen, choose "Add an offer" of Strawberries. Change Grower to Beta, and type €17 and 40 crates in W10. Reload, or go to Growers and press Back. Press "Add the offer".
   - Right: the offer is Beta's. NOTES.md says that what's typed for an offer stays until it's saved or canceled.
   - Seen: the price and the crates come back under "You typed this earlier, and it hasn't been saved", but Grower has gone back to Alpha. **Alpha** gets 40 crates at €17.00.
   - It also happens without touching Grower. Type Alpha's figures, leave by the menu, and choose "Add an offer" on Beta's screen. The form has Alpha's figures under Beta's name, doesn't say whose they were, and saves them as Beta's. If the form was opened from the crop, a reload just blanks the grower.

2. **The second look doesn't say which of two namesakes it's about.**
   - Input: Ferme Martin of Vertou and Ferme Martin of Clisson each offer 80 in W10. Open the signing screen for Vertou, and then have Clisson signed.
   - Right: the notice names Clisson. NOTES.md says that the signing screen shows namesakes' towns, and the manager has to know what changed.
   - Seen: under "Sign Ferme Martin (Vertou) for Strawberries?", it says "Manager signed Ferme Martin for 80 crates of 80 offered…", which reads as if this grower had been signed. The crop's history has no towns either, so it doesn't say who was signed.

3. **A season that's copied late loses crates, with no warning.**
   - Input: in W11 of 2028, when next year's season should already have begun, press "Plan next year" on the 2027 one.
   - Right: NOTES.md says that offers "come along whole" and that "Nothing is trimmed". A past week can't be planned, so the copy should be refused, or at least say what it leaves out.
   - Seen: the dialog says that it copies the need and the offers, and the copy succeeds. It has 400 of the 500 crates wanted, and 60 of Dubois's 140.

4. **Spaces beside a hyphen or an apostrophe let one grower be listed twice.**
   - Input: add "Ferme Bel-Air" of Vertou, and then "Ferme Bel - Air" of Vertou.
   - Right: the second is refused. NOTES.md compares names without regard to spacing, or the shape of a hyphen or an apostrophe.
   - Seen: both are in the book. So is "Bel-Air de l'Erdre" beside the same name with ``l' Erdre``, ``l´Erdre``, ``l`Erdre`` or ``Bel—Air``.

5. **A price with an "e" in it can be saved as another amount.**
   - Input: type "0e50", as in French shorthand for €0.50, or "1e3" as a price.
   - Right: it's refused at its field, as "17e50" is. NOTES.md allows a comma or a point, and refuses anything else.
   - Seen: they're saved as €0.00 and €1000.00 a crate.

6. **A tie in the ranking puts an accented name after Z.**
   - Input: "Élevage" and "Zoé" each offer 5 crates in W10.
   - Right: Élevage is first, since ties go by name. The Growers screen has that order.
   - Seen: Zoé is ranked above Élevage.

### For the owner to decide
I saw each of these. They may be meant, but could hurt someone.
- **Should a follow-up outlast its season?** I noted "Ring in May" on Dubois's offer, with a follow-up on 10 May. On 11 May the offer's own screen says "overdue", but the first screen says "Follow-ups due: None at the moment". Approaches doesn't list it, and next year's copy doesn't have it.
- **Should the history keep a crop's earlier name, and what a crate held?** With Dubois signed, a manager changed the crop to "Leeks", in crates of "1 kg". The agreement is then for those, and the history and the second look only say "changed the plan, keeping its total of 500 crates".
- **Should the form for a new offer say that a week has ended?** Left open until W10 was over, it still showed that week's 40 crates and "45 crates in all". It saved 5, with no word about the rest. NOTES.md allows that.
- **Should the answer on cut crates be asked for again when the cut weeks change?** I cut W10, chose "No, drop the offer", put W10 back and cut W12. "No" was still chosen, now for W12.
- **Should a grower who is signed in full be able to move their harvest?** Dubois then can't move at all. This is the open question in NOTES.md.
- **Is a lookalike name acceptable?** A buyer can write in the history as "Mаnager", with a Cyrillic a, and only "as a buyer" tells them apart. README.md names this limit.
