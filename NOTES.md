# Notes

## Open questions
None.

## Rules that must always hold
Who may do what:
- Only people whom a manager has invited can see or change anything. They all see the whole book.
- A **buyer** records growers, their offers and each approach, up to a refusal or "ready to sign".
- A **manager** can do all of that too. Only a manager sets the crates wanted of a crop, signs, amends or ends an agreement, and sees or changes the team's accounts.

Shortage and ranking:
- A week's shortage is the crates wanted less the crates signed, and never below zero. Only signed agreements count as supply. A surplus in one week doesn't make up for another, and a week that's over has no shortage.
- A grower gets credit in each week only up to that week's remaining shortage, so their credit is exactly the shortage that taking all their unsigned crates would remove. No crate counts twice. A signed grower's unsigned crates are their **spare** ones: in each remaining week, those offered less those agreed.
- Unsigned growers are ranked by that credit, highest first, and with them each signed grower who has any credit. One who has refused isn't ranked.

Agreements:
- A signing or an amendment is stopped if that crop's supply has changed since the screen was opened.
- In each remaining week, an agreement is never for more than the grower offers. Its price never changes while it's in force.
- A signing or an amendment leaves at least one crate agreed in the remaining weeks.
- Changing an offer never changes its agreement. Signing and ending leave the offer as it was.
- Signed supply in a week that's over never changes, and nor does that week's need.

Moving a harvest:
- A move takes every crate in the offer's remaining weeks the same distance, and never adds or loses one. The past weeks, price, stage, buyer, follow-up and agreement stay.
- One confirmation moves an offer once, even if it's sent again.

Forms:
- Saving an offer or a need never changes a week that the person didn't type in or fill, and never replaces a colleague's figure that they haven't been shown.
- Figures that were typed for one grower are never saved for another, unless the person chooses that grower for them.

The record:
- Adding or editing a grower never makes a new **double**, which is a second grower with the same name and town.
- Every offer is from a grower in the book, for a crop in the book.
- Every change to a crop or to one of its offers is in its history.
- Nobody can rewrite a crop's history, or write in it under someone else's name. An entry keeps the names, the role and the price of its moment.

The sample:
- Clearing the sample never removes a real crop, a real grower, or an agreement that's in force with a real grower.
- No new offer joins a sample crop to a real grower, or a real crop to a sample grower.
- The sample comes with past weeks already signed, and its crops go with everything on them. Those are the only exceptions to the rules on agreements and the record.

## Other rules
These hold apart from the known limits in README.md.

Weeks and seasons:
- A week runs from Monday to Sunday in France, and is one of the **remaining weeks** until that Sunday ends. Only those can be changed. If one ends while a screen is open, it stays as it was, and the rest are saved, signed, amended or moved with no second look.
- A season lasts 53 weeks at most, nothing is planned more than two years ahead, and two seasons of a crop with the same name can't overlap. Each is then shown with its first day.
- Copying a season to next year moves it on by 52 weeks. Its offers come along as "To approach", with no price, even those that were signed or refused. The copy is refused if the season has 53 weeks, or if any offer, even a refused one, would run more than two years ahead.

Offers and approaches:
- A grower has one offer for each season of a crop. It may have no crates yet.
- A price is from €0 to €10,000, or blank. As it's typed, a comma or a point marks the cents, with two digits at most after it, and neither separates thousands. Anything else, such as a letter, is refused at its field.
- Anyone can change a signed offer's crates, down to what's agreed. Its price can't be changed, or given if it had none, until the agreement is ended.
- A talk can't be dated in the future, nor a follow-up in the past. The first talk marks the grower as contacted, and each talk settles a follow-up that's due. One that's still to come stays until another replaces it, or the offer is signed or refused.
- An offer can only be removed while it's "To approach" and has never supplied a week. A crop or a grower can only be removed if it has no offers. Only a manager removes a crop, which takes its past need and its whole history with it.

Unsaved work:
- What's typed for a crop's need, an offer, a signing or an amendment stays on that device, for that account, until it's saved or canceled.
- A new offer's unsaved figures are kept for each crop and grower apart, and those typed with no grower chosen come back on the crop's "Add an offer". They follow when another grower is chosen or added. If that one had unsaved figures too, the form offers to continue with those.
- Two people's changes to different weeks of an offer or a need are both kept. The first Save may only point out the other's change. The form only asks which to keep at a week that both gave different figures. A zero is a blank, and a week that differs from what's saved shows the figure that's in the book.

Rankings and charts:
- Of one crop's growers with equal credit, the one with less surplus ranks first, and then they go by name. For a signed grower, only the spare crates count.
- Wherever a signed grower is ranked, they're marked "Signed", and a manager gets a link to amend. Their credit is also on the Approaches screen and on their own. Where one is only listed, the crates shown are those agreed.
- "Conversations worth having" lists a crop's later seasons apart, below. A season is a later one while an earlier season with the same name isn't over. Each list has the best eight.
- On a phone, a chart numbers up to 13 evenly spaced weeks, and a calendar of over 60 weeks names every third month.

The second look:
- A screen for signing, amending or moving counts as opened when a link leads to it. A reload, Back or an error in between doesn't count as another look.
- A signing or an amendment is stopped by anything that could alter the manager's choice: an offer that's added, changed, moved, removed, refused or reopened, an agreement that's signed, amended or ended, a new name for a grower who has an offer, and a change to the need. It counts whoever made it, even the manager in another tab, and even if it has since been changed back. A note, a change between open stages, a grower's new town or contact details, a save that changes nothing and a change to another crop don't count.
- A move is only stopped by those changes to its own offer or its grower's name. A new open stage stops it too, if its screen hadn't shown that yet. Other offers and the need only change the credit that's shown.

Signing, amending and ending:
- A manager can sign from any open stage, if there are crates in a remaining week.
- The screens for signing and amending have a figure for each remaining week that has crates on offer, and a blank one is zero. Any other week is only shown while something other than zero is typed in it. A signing starts with the whole offer, and an amendment with what's agreed. A week that the manager hasn't typed in follows other people's changes, and one that they have keeps their figure. A figure above the offer is refused at its week, and never trimmed.
- "Only what's short" sets each week that's shown to the lesser of the offer and what the other agreements leave short. Crates beyond that are surplus.
- Those screens show the cost of the remaining weeks' crates, and how much of it buys surplus. A crop's screen shows the cost of its signed crates in the remaining weeks. Crates with no price are counted beside a cost, and never as free. €0 is a price.
- An amendment needs a reason. One that would cut everything is refused, with word to end the agreement, and one that changes nothing records nothing.
- If an amendment cuts any week, the manager has to say whether the grower can still supply those crates. There's no default, and one answer covers every cut week. If they can't, each cut week's offer drops to its new agreed figure, and the other weeks' offers stay.
- When an agreement is ended, the offer goes back to being negotiated.

Moving a harvest:
- Anyone can move the harvest of an offer that isn't refused, by 1 to 12 weeks, earlier or later, gaps included, and even out of the crop's season. The screen starts at 1 week later, and shows the new weeks and the credit before and after.
- A move is refused if there are no crates to move, if any would land in a week that's over or more than two years ahead, or if a week would be left with less than is agreed. For that last, a manager amends or ends the agreement first.

Names and people:
- The names of people, growers, towns and crops are shown as they were typed, and compared without regard to case, spacing, the shape of an apostrophe or a hyphen, or invisible characters. Growers' and towns' are compared more loosely, as README.md says, and there ´ and ` count as apostrophes.
- A name that a person has, or has had, is refused to everyone else, even after they've left, so a buyer can find out that it's in use. Withdrawing an invitation frees its name. It can't be invisible, or have a right-to-left mark. If "Manager" is taken, one whom the settings add is "Manager 2".
- If namesakes offer one crop, its ranking and the heading of its signing screen show their towns.
- A manager can make other managers.
- The screens are in English, with French weeks, kilometers and euros. A grower's distance is recorded, and no limit says how far away is "local".

The history:
- An entry reads the same in the second look as in the history, and gives:
  - for a new offer or a signing, the price or that there was none, and for a signing its crates out of those offered;
  - for a changed offer, the old and new price if they differ, and any change in its crates;
  - for an amendment, the reason, each changed week's old and new figures, and whether the offer dropped;
  - for a move, the crates, how far and which way, and their first and last weeks before and after;
  - for a changed plan, the crop's old and new name and what a crate held and now holds, where these differ, and any change in the crates wanted.
- A grower's new name is recorded on each crop that they've offered, and a person's on each crop whose history they've written in.

The sample:
- The sample can only be loaded into an empty book. Clearing it removes its crops and its growers. A copy of a sample crop is a sample too, and if a sample season stands in the way of a real one, the refusal says to clear the sample first.
- Sample crops and growers are marked "Sample" in lists and on their own screens, and the forms for an offer only list those that fit. Talks, offers, needs and signings can be tried within the sample, but a sample grower's details can't be edited.

Books from earlier releases:
- An entry says nothing of the prices, the crates offered, or a crop's name or crate, if it was saved without them. The first release's entries show the names as they were at the upgrade, and no role. If two people had one name then, the first to write keeps it, and the other is asked to change theirs.
- Doubles that are already in the book can be edited, even to one spelling.
- An offer that joins the sample to real work can be changed and signed, but a copy of its season leaves it out. A sample grower becomes real for good if any of their details differs from the sample's, or if they offer a real crop.
- Clearing the sample is refused while a real grower is signed for a sample crop, even one whose season is over, and the refusal names each such grower and crop. Their other offers of sample crops go with those crops, after a warning.
