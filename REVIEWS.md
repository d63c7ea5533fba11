# Reviews

## 9 January 2027, at cc2a1aa

### What I tried
- **On the built server:** a stranger's calls, 1,500 moves from eight callers at once and then a kill and a restart, the edges of weeks, crates, dates and prices, 1,000 offers of the largest size, a second server on the same data, and a log that was cut short.
- **In scenes, through the page:** moves that were pressed twice, sent offline, repeated or left without a reply, and odd addresses for that screen. I left drafts of offers, needs and signings across a reload, a move or a week's end. I also tried two managers disabling each other at once, inviting someone who has already joined, and a formula as a grower's name in the spreadsheet. I looked at the overview, the amending screen and a phone's moving screen in Chromium.

I found no wrong shortage, credit or cost, no move that lost a crate or was made twice, and no way round a second look or a role.

### Bugs, worst first
Each starts in week 9 of 2027. Strawberries need 100 crates in each of W10 to W14, and Ferme Dubois offers 80 in W10 and 60 in W12.

1. **A new offer that's left and resumed can be saved for the wrong grower.**
   - Input: add the growers Ferme Alpha and Ferme Beta. On Alpha's screen, choose "Add an offer" of Strawberries. Change Grower to Beta, and type €17 and 40 crates in W10. Reload, or go to Growers and press Back. Press "Add the offer".
   - Right: the offer is Beta's. NOTES.md says that what's typed for an offer stays until it's saved or canceled.
   - Seen: the price and the crates come back under "You typed this earlier, and it hasn't been saved", but Grower has gone back to Alpha. **Alpha** gets 40 crates at €17.00.
   - It also happens without touching Grower. Type Alpha's figures, leave by the menu, and choose "Add an offer" on Beta's screen. The form has Alpha's figures under Beta's name, doesn't say whose they were, and saves them as Beta's. If the form was opened from the crop, a reload just blanks the grower.

2. **The second look doesn't say which of two namesakes it's about.**
   - Input: Ferme Martin of Vertou and Ferme Martin of Clisson each offer 80 in W10. Open the signing screen for Vertou, and then have Clisson signed.
   - Right: the notice names Clisson. NOTES.md says that the signing screen shows namesakes' towns, and the manager has to know what changed.
   - Seen: under "Sign Ferme Martin (Vertou) for Strawberries?", it says "Manager signed Ferme Martin for 80 crates of 80 offered…", which reads as if this grower had been signed. The crop's history has no towns either, so it doesn't say who was signed.

3. **A season that's copied late loses crates, with no warning.**
   - Input: in W11 of 2028, when next year's season should already have begun, press "Plan next year" on the 2027 one.
   - Right: NOTES.md says that offers "come along whole" and that "Nothing is trimmed". A past week can't be planned, so the copy should be refused, or at least say what it leaves out.
   - Seen: the dialog says that it copies the need and the offers, and the copy succeeds. It has 400 of the 500 crates wanted, and 60 of Dubois's 140.

4. **Spaces beside a hyphen or an apostrophe let one grower be listed twice.**
   - Input: add "Ferme Bel-Air" of Vertou, and then "Ferme Bel - Air" of Vertou.
   - Right: the second is refused. NOTES.md compares names without regard to spacing, or the shape of a hyphen or an apostrophe.
   - Seen: both are in the book. So is "Bel-Air de l'Erdre" beside the same name with ``l' Erdre``, ``l´Erdre``, ``l`Erdre`` or ``Bel—Air``.

5. **A price with an "e" in it can be saved as another amount.**
   - Input: type "0e50", as in French shorthand for €0.50, or "1e3" as a price.
   - Right: it's refused at its field, as "17e50" is. NOTES.md allows a comma or a point, and refuses anything else.
   - Seen: they're saved as €0.00 and €1000.00 a crate.

6. **A tie in the ranking puts an accented name after Z.**
   - Input: "Élevage" and "Zoé" each offer 5 crates in W10.
   - Right: Élevage is first, since ties go by name. The Growers screen has that order.
   - Seen: Zoé is ranked above Élevage.

### For the owner to decide
I saw each of these. They may be meant, but could hurt someone.
- **Should a follow-up outlast its season?** I noted "Ring in May" on Dubois's offer, with a follow-up on 10 May. On 11 May the offer's own screen says "overdue", but the first screen says "Follow-ups due: None at the moment". Approaches doesn't list it, and next year's copy doesn't have it.
- **Should the history keep a crop's earlier name, and what a crate held?** With Dubois signed, a manager changed the crop to "Leeks", in crates of "1 kg". The agreement is then for those, and the history and the second look only say "changed the plan, keeping its total of 500 crates".
- **Should the form for a new offer say that a week has ended?** Left open until W10 was over, it still showed that week's 40 crates and "45 crates in all". It saved 5, with no word about the rest. NOTES.md allows that.
- **Should the answer on cut crates be asked for again when the cut weeks change?** I cut W10, chose "No, drop the offer", put W10 back and cut W12. "No" was still chosen, now for W12.
- **Should a grower who is signed in full be able to move their harvest?** Dubois then can't move at all. This is the open question in NOTES.md.
- **Is a lookalike name acceptable?** A buyer can write in the history as "Mаnager", with a Cyrillic a, and only "as a buyer" tells them apart. README.md names this limit.

## 9 January 2027, again, at 7f7e305

The code is the same as above, so those bugs and questions still stand.

### What I tried
- **In scenes:** two people editing one offer or need, drafts that were resumed in another tab, by another account or two weeks later, odd numbers and dates, the grower picker, searching and sorting, and a note or a copy whose reply was lost. I also tried a manager who's demoted while signing, a buyer who's disabled with a screen open, and withdrawn invitations.
- **On the built server:** restarts with ADMIN_EMAIL naming someone who's demoted, disabled, invited or a buyer, and old sessions after a new password.
- **In Chromium, on the built server:** 15 screens at widths from 320 to 1,366 pixels, long names, dark mode, the print style, and a browser that was paused for three minutes. With 100 crops, 2,180 offers and 2,000 notes, each of eight screens opened in about a second or less.
- **Not tried:** backups, since this copy of Stet can't run `stet deploy docker`.

I found no wrong shortage, credit or cost, and no way round a second look or a role.

### Bugs, worst first
Each starts in week 9 of 2027. Strawberries need 100 crates in each of W10 to W14, and Ferme Dubois offers 80 in W10 and 60 in W12.

1. **"Keep mine" can erase a colleague's crates, unseen, in a week that I never typed in.**
   - Input: I open "Change the offer" for Dubois, and Fill W17 to W17 with 90. Meanwhile a colleague fills W15 with 40, and saves. I press Save, "Keep mine" and Save.
   - Right: the offer has 270 crates, with 40 in W15 and 90 in W17. README.md says that the form merges two people's edits, and we changed different weeks. If it does have to ask, it should give the week and their figure.
   - Seen: it only asks "Crates: This changed while you were editing. Keep mine / Use theirs". It names no week, and W15 is still blank on my screen. The offer is saved with 230 crates, and **the 40 are gone**. "Use theirs" is the answer that keeps both.
   - If the colleague moves the harvest 3 weeks later instead, the 60 crates that moved to W15 are lost, leaving 170 and not 230. Two managers who do the same to the need lose W15's 40, so the shortage is 590 and not 630.
   - The safe answer isn't always the same. If the other change is a manager extending the season to W18, I get that very question, and "Use theirs" erases my 90.

2. **A hidden mark in a grower's name turns the history's figures backward, for good.**
   - Input: a buyer renames Dubois to the same name followed by U+202E, the right-to-left override, which the form takes when it's pasted. With another grower's signing screen open, a manager signs Dubois for 80 in W10 and 11 in W12.
   - Right: the name is refused, as a person's is, or the second look still reads "for 91 crates of 140 offered". The manager has to be able to read what changed.
   - Seen: the name looks as it did, and the rest of the entry is drawn backward, as "dereffo 041 fo setarc **19** rof". At another signing, a price of €12.00 read "00.21€". The entry stays that way after the name is put right.

3. **On the first screen, a tie between crops ignores surplus.**
   - Input: Apples and Leeks each need 100 in W10. Zoé offers 900 crates of Apples then, and Abel 100 of Leeks.
   - Right: Abel is above Zoé. NOTES.md says that with equal credit "the one with less surplus ranks first, and then they go by name", and Abel wins on both.
   - Seen: "Conversations worth having" puts Zoé, with 800 surplus, above Abel, with none. With eight such apple growers, Abel is left off that list, and is last on the Approaches screen.

### For the owner to decide
I saw each of these. They may be meant, but could hurt someone.
- **Should Enter in a week's field sign the agreement?** I typed 100 in the first of three weeks and pressed Enter, as one does in a spreadsheet. That signed 310 crates at €17.50 at once, with the other two weeks at the whole offer.
- **Should writing up an old talk settle a later follow-up?** With one overdue since 5 March, I recorded a talk of 26 February. The screen then said "No follow-up is planned", and the history doesn't show that there ever was one. NOTES.md allows that.
- **Should a grower's new town or contact details be recorded?** While a signing screen was open, a buyer changed that grower's town, phone and distance. The signing went through, as NOTES.md says, and the history has neither the change nor the old details.
- **Should accents, or a hyphen for a space, make a different grower?** Beside "Ferme de l'Épine" of Saint-Herblain, the book took "FERME DE L'EPINE" of that town, and the first name again with "Saint Herblain" or with no town. Each could be signed for the same crates.
- **Should next year's approaches go to someone who has left?** A season that was copied after a buyer was disabled still gave them their offer to look after.
- **Should a refusal to copy a season name the offer that's in the way?** One refused offer with crates 53 weeks ahead stopped the copy. The message was only "Crates can't be planned more than two years ahead".
- **Should the form for a new crop say that weeks have ended?** This is the question above about a new offer. A draft that was resumed two weeks later showed "360 crates in all", and saved a need of 180 with no word about the rest.
