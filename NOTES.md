# Notes

## Open questions
None.

## Rules that must always hold
Who may do what:
- Only people whom a manager has invited can see or change anything. They all see the whole book.
- A **buyer** records growers, their offers and each approach, up to a refusal or "ready to sign".
- A **manager** can do all of that too, and is the only one who sees or changes the team's accounts.
- Only a manager sets the crates wanted of a crop.
- Only a manager signs an agreement, amends one or ends one.

Shortage and ranking:
- A week's shortage is the crates wanted less the crates signed, and never below zero. A surplus in one week doesn't make up for another, and a week that's over has no shortage.
- Only signed agreements count as supply.
- A grower gets credit in each week only up to that week's remaining shortage.
- A grower's credit is exactly the shortage that taking all their unsigned crates would remove. No crate counts twice. A signed grower's unsigned crates are their **spare** ones: in each remaining week, those offered less those agreed.
- Unsigned growers are ranked by that credit, highest first, and with them each signed grower who has any credit. One who has refused isn't ranked.

Signing and amending:
- A signing or an amendment is stopped if that crop's supply has changed since the screen was opened.
- In each remaining week, an agreement is never for more than the grower offers. Its price never changes while it's in force.
- A signing or an amendment leaves at least one crate agreed in the remaining weeks.
- Changing an offer never changes its agreement. Signing and ending leave the offer as it was.
- Signed supply in a week that's over never changes, and nor does that week's need.

Moving a harvest:
- A move never adds or loses a crate, and every crate that moves goes the same distance.
- One confirmation moves an offer once, even if it's sent again.
- A move only changes the offer's crates in the remaining weeks. Its price, stage, buyer, follow-up and agreement stay.

Forms:
- Saving an offer or a need never changes a week that the person didn't type in or fill, and never replaces a colleague's figure that they haven't been shown.
- Figures that were typed for one grower are never saved for another, unless the person chooses that grower for them.

The record:
- Adding or editing a grower never makes a new double, which is a second grower with the same name and town.
- Every offer is from a grower in the book, for a crop in the book.
- Every change to a crop or to one of its offers is in its history.
- Nobody can rewrite a crop's history, or write in it under someone else's name. An entry keeps the names and the role of its day.
- A price in the history is the offer's price at that moment, whatever happens to the offer later.

The sample:
- Clearing the sample never removes a real crop, a real grower, or an agreement that's in force with a real grower.
- No new offer joins a sample crop to a real grower, or a real crop to a sample grower.

## Other rules
- A week runs from Monday to Sunday in France, and is one of the "remaining weeks" until that Sunday ends. Forms only change the remaining weeks, so one that ends while a form is open stays as it was.
- What's typed for a crop's need, an offer, a signing or an amendment stays on that device, for that account, until it's saved or canceled.
- A new offer's unsaved figures are kept for each grower apart, and those typed with no grower chosen come back on the crop's "Add an offer". They follow when another grower is chosen or added. If that one had unsaved figures too, the form offers to continue with those.
- Two people's changes to different weeks of an offer or a need are both kept. The first Save may only point out the other's change. The form only asks which to keep at a week that both gave different figures. A zero is a blank, and a week that differs from what's saved shows the figure that's in the book.
- A season lasts 53 weeks at most, nothing is planned more than two years ahead, and two seasons of a crop with the same name can't overlap. Each is then shown with its first day.
- Of growers with equal credit, the one with less surplus ranks first, and then they go by name. For a signed grower, only the spare crates count.
- A signing or an amendment is stopped by anything that could alter the manager's choice: an offer that's added, changed, moved, removed, refused or reopened, an agreement that's signed, amended or ended, a new name for a grower who has an offer, and a change to the need. It counts whoever made it, even the manager in another tab, and even if it has since been changed back. A note, a move between open stages, a grower's new town or contact details and a change to another crop don't count.
- A week's ending doesn't stop a signing or an amendment. A screen that's left open over Sunday night drops that week from its figures, and then saves the rest.
- A screen for signing, amending or moving counts as opened when a link leads to it. A reload, Back or an error in between doesn't count as another look.
- The screens for signing and amending have a figure for each remaining week that has crates on offer, and a blank one is zero. Any other week is only shown while something other than zero is typed in it. A signing starts with the whole offer, and an amendment with what's agreed. A week that the manager hasn't typed in follows other people's changes, and one that they have keeps their figure. A figure above the offer is refused at its week, and never trimmed.
- "Only what's short" sets each week that's shown to the lesser of the offer and what the other agreements leave short. Crates beyond that are surplus.
- An amendment needs a reason. One that would cut everything is refused, with word to end the agreement, and one that changes nothing records nothing.
- If an amendment cuts any week, the manager has to say whether the grower can still supply those crates. There's no default, and one answer covers every cut week. If they can't, each cut week's offer drops to its new agreed figure, and the other weeks' offers stay.
- Anyone can change a signed offer's crates, down to what's agreed. Its price can't be changed, or given if it had none, until the agreement is ended.
- Anyone can move the harvest of an offer that isn't refused, by 1 to 12 weeks, earlier or later. All its remaining weeks move, gaps included, even out of the crop's season. The screen starts at 1 week later, and shows the new weeks and the credit before and after. A signed grower's credit is for their spare crates.
- A signed grower's agreement doesn't move with their harvest. If a move would leave it uncovered, a manager amends or ends it first.
- A move is refused if there are no crates to move, if any would land in a week that's over or more than two years ahead, or if a week would be left with less than is agreed.
- A move waits for another look if that offer's crates, price or agreement have changed since the screen was opened, if it was refused or reopened, or if its grower has a new name. A new open stage only stops a move whose screen hadn't shown it yet. Other offers and the need only change the credit that's shown. A week that ends meanwhile stays as it was, and the rest move.
- The screens for signing and amending show the cost of the remaining weeks' crates, and how much of it buys surplus. A crop's screen shows the cost of its signed crates in the remaining weeks. Crates with no price are counted beside a cost, and never as free. €0 is a price.
- A manager can end an agreement, as after a frost. The weeks that are over stay as they were, and the offer goes back to being negotiated.
- A grower has one offer for each season of a crop.
- Wherever a signed grower is ranked, they're marked "Signed", and a manager gets a link to amend. Their credit is also on the Approaches screen and on their own. Where one is only listed, the crates shown are those agreed.
- "Conversations worth having" lists a crop's later seasons apart, below. A season is a later one while an earlier season with the same name isn't over. Each list has the best eight.
- On a phone, a chart numbers up to 13 evenly spaced weeks, and a calendar of over 60 weeks names every third month.
- An offer may have no crates yet. A manager can sign from any open stage, if there are crates in a remaining week.
- A price is from €0 to €10,000, or blank. As it's typed, a comma or a point marks the cents, with two digits at most after it, and neither separates thousands. Anything else, such as a letter, is refused at its field.
- A talk can't be dated in the future, nor a follow-up in the past. The first talk marks the grower as contacted, and each talk settles a follow-up that's due. One that's still to come stays until another replaces it, or the offer is signed or refused.
- Copying a season to next year moves it on by 52 weeks. Its offers come along whole as "To approach", with no price, even those that were signed or refused.
- A season can't be copied if it has 53 weeks, or if any offer's copy, even a refused one's, would run more than two years ahead. Nothing is trimmed.
- A grower's new name is recorded on each crop that they've offered, and a person's on each crop whose history they've written in.
- The names of people, growers, towns and crops are compared without regard to case, spacing, the shape of an apostrophe or a hyphen, or invisible characters. Growers' and towns' also ignore accents, spaces, hyphens, dashes and apostrophes, including ´ and `, and read œ as oe. Names are shown as they were typed.
- A name that someone has, or has had, is refused to everyone else, even after they've left. So a buyer can find out that a name is in use.
- A person's name can't be invisible, or have a right-to-left mark. Withdrawing an invitation frees its name. If "Manager" is taken, one whom the settings add is "Manager 2".
- An entry for a new offer or a signing gives the price, or says that there was none. One for a changed offer gives the old and new price if they differ, and any change in its crates. The second look shows the same. Entries that were saved without prices say nothing about them.
- A signing's entry gives its crates out of those offered, unless it was saved before part of an offer could be signed. An amendment's gives the reason, each changed week's old and new figures, and whether the offer dropped.
- A changed plan's entry gives the crop's old and new name, and what a crate held and now holds, whenever these differ, with any change in the crates wanted. The second look shows the same. Entries that were saved without these say nothing about them.
- A move's entry gives the crates moved, how far and which way, and their first and last weeks before and after.
- Entries from the first release show the names as they were at the upgrade, and no role. If two people had one name then, the first to write keeps it, and the other is asked to change theirs.
- Doubles that an earlier release took stay in the book, and can be edited, even to one spelling. If namesakes offer one crop, its ranking and its signing screen show their towns.
- An offer can only be removed while it's "To approach" and has never supplied a week. A crop or a grower can only be removed if it has no offers.
- Only a manager removes a crop. It takes its past need and its history with it, including the notes on offers that were removed earlier.
- Each grower's distance is recorded, and no limit says how far away is "local".
- The screens are in English, with French weeks, kilometers and euros.
- A manager can make other managers, as for holiday cover.
- The sample can only be loaded into an empty book. It comes with past weeks already signed, and clearing it removes its crops with everything on them, which are the only exceptions to the rules on signing and the record. Its growers go too. A copy of a sample crop is a sample too.
- Sample crops and growers are marked "Sample" in lists and on their own screens, and the forms for an offer only list those that fit.
- A sample grower's details can't be edited. Talks, offers, needs and signings can be tried within the sample.
- If a sample season stands in the way of a real one, the refusal says to clear the sample first.
- A book from an earlier release may mix the sample with real work. It keeps all its offers, which can still be changed and signed, but a copy of a season leaves out those that join the two.
- In such a book, a sample grower becomes real for good if any of their details differs from the sample's, or if they offer a real crop.
- Clearing is refused while a real grower is signed for a sample crop, even one whose season is over, and the refusal names each such grower and crop. Their other offers of sample crops go with those crops, after a warning.
