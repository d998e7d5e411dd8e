# Reviews

## 2027-01-08, at 133b4c7

One bug was found, in the fields. No sum or search gave a wrong answer.

### Bug: an unfinished edit can override Show, or a salary to ask for

The calculator then has terms that aren't the offer's, and they're saved. README.md says that both buttons fill in the calculator, and that a salary to ask for goes with the offer's "other terms unchanged". Each case starts from a fresh page, in Chromium.

1. Keep $59,000. Type a salary of $63,000, and keep that. Type a pension of 5.5, and press Enter. Empty that field with three Backspaces, and then click or tap Offer 2's salary to ask for, $65,960.
   - **Right:** the offer's 5% pension, and take-home pay of $50,120.40, which catches up with Offer 1's $50,120.
   - **Seen:** a 5.5% pension and $49,922.52, with no message. Keep then saves an offer that's $197.48 behind.
2. Choose $500. Keep $75,500 with a 10% pension. Set the pension to 5%, and enter a target of $55,000, which also gives $75,500. Select the salary, delete it, and click Show.
   - **Right:** the kept $75,500, which takes home $52,970.
   - **Seen:** $79,500, with the target of $55,000 still in force and no message.

It was seen with the bonus, the match and job costs too, and with refused text: after a pension of 8, typing "5,5" and clicking Show on a 5% offer leaves 8%. Each time, the last number that the field held was the offer's own. With "7,5" in place of "5,5", Show was right.

### Known gaps, for the owner to decide

- **Rounding can add thousands, and the page doesn't say why.** With a 6% pension, a target of $50,500 takes $60,268, but in steps of $1,000 it takes $68,000, which the page itself calls a trap. The note only says "The lowest, in steps of $1,000". This is README.md's open question, and it needs no bonus or edited rule.
- **Level pay freezes the page, again at each reload.** In Cliffland, set Social insurance's cap to $2,000,000 and the top band to 92%. With no pension, take 20 offers from $200,000 up, and give all but one job costs of $0.10. A reload or a change of children took 6 to 7 seconds, and 14 to 16 with as many rules as are allowed. With two offers it took a second at most.
- **The suggested pension can miss some money.** At $91,250 the page suggests 6.4%, which gains $2,233.50, while typing 6.31% gains $2,282.77. The most that was missed in a sweep of Cliffland and Slopia was about $54.

### What was tried

- About 700 random tax systems, up to full size, were opened by link in the built page with three offers each. An independent model checked the waterfall, the measures, the raise, the cutoffs and the offers' figures. It tried every dollar or multiple for targets and salaries to ask for, and swept the traps in about 180 of them. Nothing differed.
- Pension advice was compared with every rate, at each $250 from $15,000 to $110,000. Each gain was as stated.
- Odd amounts, a drag that ends off the curves, a link that's whole or cut short, Replace and then Undo, a Remove undone beside a second tab, storage that's full or damaged, and a phone's width showed nothing wrong.

## 2027-01-08, second review, at 69a0fd7

This looked where the first didn't: the editor, the curves, the ledgers, the offers' table and the browser's history. One small bug was found, and no wrong figure. The code hasn't changed since the first review, so its bug is still open.

### Bug: a click on Keep is lost after typing in a rule

From a fresh page, in a Chromium window of 1440 by 800, click Edit the rules. Type 2000 as the Child credit's amount, and don't press Enter. Scroll until "Keep this salary as an offer" is in view, and click it.

- **Right:** the rule applies and the offer is kept, as happens after Enter. The editor says that leaving a field applies it too, and a click that was lost in this way after typing a raise was mended as a bug (1950f2d).
- **Seen:** the rule applies, the button moves 30 pixels while it's pressed, and no offer is kept, with no message. A second click works.

Which edits do it depends on the window. Keep was also lost after a Child credit limit of 84000 at 1360 by 900, and of 55000 at 1920 by 1080. So were clicks on Total value and on an offer's Remove, and a tap on Remove. It happened after typing a rule's name too. Show wasn't affected, nor was anything at a width of 390, and no click was seen to land on another button.

### Known gaps, for the owner to decide

- **A salary to ask for can be $7,400 more than one with cents that would do.** With a 6% pension, keep $59,000. Click the cutoff at $60,638.30, and keep that. At Exact, Offer 1 is told to ask for $68,077, though its other terms are Offer 2's, so $60,638.30 would draw level. $60,638 is only 20 cents short. The ticket asked for whole dollars, but a target of the same take-home pay gives $60,638.30.
- **A trap with two cliffs may name only the first.** Choose 10 children. The one trap runs from $60,000 to $126,315.79, "because Child credit stops". But if that credit is made to stay, $90,000 to $121,842.11 is still a trap, from the Childcare grant. The stated loss is right, and both cutoffs are listed. With two children, a Childcare grant limit of $63,000 does the same.
- **A reload keeps the start of text that would be refused.** Type "52,5k" as the salary, and reload before leaving the field. The salary is $52, with no message, and the earlier one is gone.

### What was tried

- 400 random tax systems were opened in the built page, at two widths, in Overview and Close-up. Both curves were read back against their own axis labels, between their points, and compared with an independent model. So were the totals of "Where the raise goes" and "How the bands fill". Nothing differed, each cutoff in view had its line, and the axes' labels were clear.
- About 700 random steps were taken in the editor, with refused text and Escape among them. At every sixth, the page read the same as a new tab. Undo and Redo then retraced each of about 490 changes.
- Each column of the offers was sorted both ways. With 8, 20 and 60 offers in four sizes of window, Tab reached each, and a name that was being typed survived scrolling. Two removed offers with one name each got an Undo.
- Twenty links with broken bands, numbers out of range or odd names were refused or opened safely. Links worked under a subfolder, with a query, and beside a waiting Undo.
- Back and Forward, with and without the browser's page cache, and a restart of the browser lost nothing. Huge and oddly written numbers, a Hebrew name and dark mode showed nothing wrong.
