# Notes

## Rules that must always hold
In all but rule 6, "booked" covers the accepted shifts, and whichever one the scheduler picks from each list of choices.

1. I'm booked only for a shift that I said yes to, with no condition, and with nothing else in my reply against it, wherever I put the commas in a list. A greeting, a thank-you, a goodbye, my hours, a guest or a line that I didn't tick never books me.
2. If I offer one shift or another, or any one of some shifts, I'm booked for one at most, whatever comes before that offer and wherever I put its commas.
3. A shift that I didn't mention stays unanswered.
4. If any word of my reply is unknown, I'm booked for nothing, not even by a choice, and the coordinator gets that clause as I wrote it.
5. I'm never booked for two shifts at the same moment, whatever time zones they were given in.
6. The confirmation tells me that I'm booked for just the shifts that were accepted, by the numbers that the offer gave them.
7. A task or a time books me only for a shift that fits it, and that fits the day that I gave with it.
8. I'm never booked for a shift that's under way at a clock time that I refused.
9. If a reply has no clock time or pasted line, and needs no coordinator when the shifts have no tasks, it's read the same whatever the tasks are called.
10. The list of people's names makes no difference to a reply that has none of them, and its order never does. If a reply needs no coordinator without the list, a listed name can only hold it, and only if that name also names a shift on offer.

## Other rules
These are the finer points that SPEC.md and README.md leave out.

### The offer
- A shift that runs past midnight belongs to the day that it starts on.
- Seconds are ignored in working out whether two shifts really overlap. Shifts whose clock times overlap count as overlapping, even if they really don't.

### Clauses, and holding them
- A clause ends at punctuation, a line break or "but". A comma, the dot of "Thurs." or the bracket of "1)" inside a list doesn't end one, and a condition that opens a sentence keeps that sentence together.
- A clause that's "held" goes to the coordinator, decides nothing, and holds up every yes and every choice. Refusals of other shifts still stand.
- An unclear clause of known words that's plainly about certain shifts holds up only those, as in "Yes to 1. Friday?". Any other is held.
- A question goes to the coordinator, and so does a clause that names a number, a day or a part of the day that isn't on offer.
- "Today", "tomorrow", "from", "until", "before" and "after" are unknown words, and so is the plus of "1pm+". A run of days, such as "Tuesday to Friday", is held too.

### Answers and conditions
- Numbers or days with no yes or no are a yes, unless they trail a refusal, a maybe or an unclear clause, or come with an apology. "Not 1 but 2" is a yes to 2, but "not 1 but also 2" isn't.
- A plain "no" declines every shift. A plain "yes" accepts an offer of one shift, and goes to the coordinator if there are more, or if the reply names a shift that isn't on offer.
- A later answer never overrides an earlier one. A correction, such as "actually" or "yes 1, sorry 2", goes to the coordinator and holds up every yes, even if it names a shift that isn't on offer.
- A refusal with "please", "pls" or "plz" is held if it has "no" straight before a number, or two days or two numbers with only spaces between them, as in "No 2 please" and "Not Friday Saturday please".
- An "n" straight between the names of two shifts is an unknown word, as in "Fri n Sat", unless the reply also has the word "y".
- A condition covers its whole clause. If it stands apart, as in "1 and 2, if needed", it covers every yes in the reply.
- A condition books nothing even if the offer meets it. "Friday if it's mornings" also declines Friday's later shifts.

### Lists
- A list that ends with "and", "or" or "nor" is read as it is with that word in place of each comma, unless a count or a second name is held. A line break or a bracket isn't such a comma, since each side may have its own answer, as in "Can't do Tuesday" above "Thursday and Friday ✅".
- But a list that opens with a plain yes or no and closes with the opposite, both in words, is two lists, as in "Can't do Tuesday, Thursday and Friday are fine". A greeting, a maybe, "only", "except" or "neither" isn't such an opening. Any other such list that has a no before it and a yes after it is held, as in "I'm away Thursday, Friday and Saturday 👍" and "Neither 1, 2 nor 3 works".
- "Either" or "one of" after a comma begins a new list, as in "1, either Thursday or Friday", and so does the "and" or "or" after a list's only comma, as in "Maybe 1, and 2 is fine". That's not so if a no may cover both, as in "Hi 1, and 2 are no good".
- A list whose only answer is a no at its end is held if a comma follows its "and" or "or", as in "1 and 2, 3 doesn't work". So is a list of two with no "and" or "or", straight after a greeting or a thank-you, as in "Hi Sarah - Tuesday, Thursday are no good".
- Such a list of two is also held between an "either" or a "one of" and a yes, as in "One of Tuesday, Thursday is fine", unless its first name ends in "shifts" or the like.
- A list with a comma is held if it follows an exception and closes with a no, as in "Nothing but 1, 2 and 3 are no good".
- If a no or a maybe could cover all of a list or just one end of it, as in "2 and the rest are no good", the clause goes to the coordinator.
- A list goes to the coordinator if a courtesy inside it is at odds with the answer at its end, as in "Friday please Saturday doesn't work". So does an exception to a maybe or a condition.
- A second name for a shift, as in "2 (Friday)" or "Friday, Jan 15", has to agree with the first, or the clause goes to the coordinator.

### Choices
- An "or" in a list makes the whole list a choice. An "or" before another yes makes one choice of everything that the reply offers.
- An "any", an "either" or a "one of" between two lists makes a choice of the second, and after a refusal it's read as it is after a comma. One that could end the first, as in "Saturday any time Friday works", makes a choice of that too. With a dash after it and none before, as in "Can't do Friday either - the rest are fine", it only goes with the first.
- "Either" or "any" by itself chooses among the shifts that the reply offers, or else among all of them. But that goes to the coordinator if the reply names a shift that isn't on offer, or refuses several, as in "I can't do 1 and 2, but either is fine".
- A shift that's contradicted, conditional or unclear is left out of a choice, so the scheduler may pick 1 from "yes to 1, or maybe 2".
- A yes to shifts that overlap is a choice between them. If the reply casts doubt on one of the two, the other is accepted.
- If a shift in an either-or is contradicted because it overlaps an accepted one, the coordinator also sees the yes that ruled it out.
- Choices that share a shift, or whose shifts overlap, are joined into one.

### Days and groups
- "Yes to Saturday" means all of that day's shifts. If the offer has two different Saturdays, the coordinator is asked.
- Morning ends at noon, and evening begins at 5pm. A shift may run an hour outside its part of the day. If it straddles two parts by more, naming either goes to the coordinator.
- The "am" of "I am" or "am I" names no shift. Any other may mean the morning, as in "Saturday am".
- "Mornings" with no day means all of the offer's mornings. If it's a yes and the reply offers other shifts too, or names any that aren't on offer, it may be narrowing them, so it goes to the coordinator. So do "all" and "only".
- "Friday morning and evening" is all about Friday, but "Friday morning and evenings" goes to the coordinator.
- A no to part of a group is an exception, as in "Saturday, but not 4". A no to a shift that was offered by number, or to the whole of the group, is a contradiction.
- An exception only covers the list that it follows, so "Saturday except 9am" says nothing about Friday at 9am, and "Not Saturday except 9am" offers just Saturday's.
- A group goes to the coordinator if the reply also picks just some of its shifts, by number or by name, as in "I'm free weekdays. Put me down for Thursday". A list of days is a group too.
- "The rest" means the rest of the whole offer. With a day straight after it, as in "anything else on Saturday", it goes to the coordinator.
- A clause with a yes to, or a choice among, "the rest" or the like is held if the reply also says yes to a day or a date, as in "On Saturday, I can't do 4 but the others are fine". A choice among days counts, and so do "4 on Saturday" and a day that isn't on offer, but a maybe or a question doesn't.

### Numbers that may not be a shift's
- A number goes to the coordinator if it may be a count, a time or a date, as in "2 shifts", "one or two", "2, Thursday and Saturday", "Saturday 2" and "the 2nd".
- A clause that offers just one number, 2 or more, is held if the next clause offers a list of just that many days, dates, times, tasks or numbers, as in "I can do 2. Tuesday and Friday". That's so whatever punctuation ends it, unless "shift" or the like comes straight before the number, or it begins a line as "2)".
- In such a list, a range counts as its numbers, and a second name doesn't count. A choice, a maybe or a question offers its shifts too, even if they aren't on offer.
- A number may be a date if it's listed with one, as in "Jan 2 and 4", if it's half of an offered date, as in "1/4", or if only a date on offer has that number. Its clause is held, unless "shift" or the like comes straight before it.
- If a reply names a day, a date, a part of the day or a clock time anywhere, a range such as "2-4" that isn't read as a time may still be hours, unless "shift", "shifts", "number", "numbers" or "#" comes straight before it. Any other "2-4" is a range of shifts, unless one starts at 2 o'clock.
- A number straight after "+" or "plus" may count guests, unless a smaller shift number comes straight before the sign, as in "1+3".
- A clause with such hours or guests is held. Those numbers mention no shift, though "the rest" leaves them out.

### Tasks and times
- A task or a clock time names shifts wherever a day can, including in an exception, a goodbye or a second name. "Shift" or "shifts" may follow it.
- A task, or one of its other names, has to be written whole, in capitals or not, so "desk" isn't "Front desk". The longest wording wins. But a name that's all known wording, such as "Mornings", "Noon" or "If needed", keeps that meaning, and so does one inside a known phrase, such as the "help" of "I can help".
- A time is written as "9am", "9 am", "9 a.m.", "9:30am", "9.30am", "13:00" or "noon", with or without "at". It names the shifts that start just then. Two that are joined by a dash or "to" name those that start and end just then.
- The "am" or "pm" may be left out after "at", after minutes, at the start of a range, or in a range straight beside a day or a date. Either half of the day then fits, except that "09:00" is in the morning.
- A day or a date, a part of the day, a time and a task, side by side in any order, make one name for the shifts that fit them all. A number before it, or a second name, is part of it too. The dot of "Sat. 9am" ends no clause.
- A second name with a task or a time has to fit all that a plain day or number names. So "2 (sorting)" books 2 though two shifts have that task, but "Saturday (sorting)" is held.
- A clause with such a name is held in each of these cases, where "offered" means by a yes, a choice or a condition:
  - The name fits no shift, even in a question or a goodbye.
  - It's offered and fits several shifts, with no "both", "all", "any" or "either" before its list. A no declines them all.
  - It's offered with no day, date or number of its own, and the reply also offers anything that it doesn't fit, by another kind of name. Tasks are one kind, and times another. A name with a day and "the rest" are of neither.
  - It's an offered time with no day, date or number of its own, it comes after a refusal of part of a day or a time on a day, and it fits a shift on another day. That's so for each such refusal, whether or not it's on offer.
  - It's in a list of days, and its task or time would change what another day names. A day's own task, or own time, keeps another from applying to it.
  - It refuses or asks about a time, and a shift that it doesn't name is under way at some moment of that time. With no day or number, that's on any day, and with no "am" or "pm", in either half of it.
  - It's refused, and may belong to a day or a number in its list, as in "Can't do Saturday, 9am" and "Not Saturday 1pm or 9am".
  - It's offered or refused, and says "Saturday" but fits shifts on two different Saturdays.
  - A number beside it may be a count or an hour, as in "2 sorting shifts", "1 or 5pm" and "Saturday at 9 or 1". After a time with "am" or "pm", that's only so if a shift starts at that hour.
  - The clause is unclear in any other way, unless it's just a question, as in "Yes to 1. Packing?".

### Pasted and typed lines
- A whole line of the offer, with its number, is read as "shift 4" would be, whatever its task says. Capitals, spaces and the bracket after the number don't matter, and dashes match as they do in a person's name.
- A yes, a no, a maybe or a condition on that line covers only that shift, even after a comma.
- A pasted line with no answer is held if another has one, or if every line of the offer is pasted, even if there's only one.
- A "please" isn't an answer. But if it's on a pasted line before the last, the lines without one are held.
- Any line that only names shifts is held if another line that names shifts has an answer after them, or a tick, a cross or a thumb before them. A courtesy on it makes no difference, so "Thursday please" is held above "Friday is no good", but "Friday too" isn't held. A condition counts as an answer if its line has no other.

### Greetings, goodbyes and signatures
- An "all" or a "both" after a greeting, a thank-you, an apology or a listed name is held, even after a comma, a dash or an "and", unless its next words show that it means shifts. Those are "please", an exception, a condition, a name for shifts, or a verb as in "all are fine". A "👍" or a dash isn't.
- So are "Sarah and the others", "Hi all but 2", "Thanks so much all but not 2" and a reply that opens with "All,", even after a sentence that greets or thanks. But "Hi all" and "Thanks all" are courtesies, and "Thanks, both fine" is a yes.
- A "see you" with a day, a date, a part of the day, a time, a task or a number books nothing. It adds nothing if the rest of the reply offers one of its shifts, by a yes, a choice or a condition. Otherwise it goes to the coordinator, and holds up only the shifts that it names.
- A "see you" with a question, an unknown word, or a no, a maybe or a condition of its own is an unclear clause like any other. So are days that trail one, as in "see you Thursday, Saturday too".
- A listed name is a courtesy if it comes straight after a greeting or a thank-you, or after one and a comma. After that comma, a name with "can" straight after it is an unknown word, as in "Thanks, Sarah can do Friday".
- It's also a courtesy if it ends the reply, and comes after punctuation, a line break, a courtesy, a "see you" or an apology. "&", "+" and "/" aren't punctuation, so "Friday + Dave" is held, as "Friday Dave x" is.
- Kisses that end the reply are a courtesy, with or without a list: "x", "XX" or "x x x". The "X" of a task such as "Route X" isn't one.
- Only kisses, punctuation and the smileys that we know may follow a signature or kisses. A "👍" is a yes, and not a smiley. A question mark makes a question, as in "Thanks?".
- A single "x" is an unknown word if it may be a cross: it's on the line of some shifts, straight after them, and either they're the last of several pasted lines, or they have no answer and the last one before them followed its own shifts. Any other, as in "2 x", is a kiss.
- A name has to be written with its accents and hyphens, but extra spaces don't matter. The longest that matches wins.
- In a name, the hyphen -, the en dash – (U+2013) and the em dash — (U+2014) match each other, and so do the apostrophes ' and ’ (U+2019). Any other, such as the quote ‘ (U+2018) or the non-breaking hyphen (U+2011), only matches itself.
- A name that's known wording where it stands keeps that meaning, as "No" does, or the "Jan" of "Hi Jan 14 please". So "Hi May 2 please" and "Thursday, Eve" go to the coordinator, though "Hi May, 2 please" and "Thursday. Eve" are booked. But "2. May" is only a date if it's on offer.
- But a name that's a day, a task or a word such as "Eve" may be a person's if it doesn't carry on a list or a goodbye, and its clause ends there or goes on to an answer about other shifts. It's then an unknown word if it names a shift on offer, as in "Hi Thu, 3 please", and otherwise a courtesy.
