# Reviews

## 2027-01-08, at 133b4c7

One bug was found, in the fields. No sum or search gave a wrong answer.

### Bug: an unfinished edit can override Show, or a salary to ask for

The calculator then has terms that aren't the offer's, and they're saved. README.md says that both buttons fill in the calculator, and that a salary to ask for goes with the offer's "other terms unchanged". Each case starts from a fresh page, in Chromium.

1. Keep $59,000. Type a salary of $63,000, and keep that. Type a pension of 5.5, and press Enter. Empty that field with three Backspaces, and then click or tap Offer 2's salary to ask for, $65,960.
   - **Right:** the offer's 5% pension, and take-home pay of $50,120.40, which catches up with Offer 1's $50,120.
   - **Seen:** a 5.5% pension and $49,922.52, with no message. Keep then saves an offer that's $197.48 behind.
2. Choose $500. Keep $75,500 with a 10% pension. Set the pension to 5%, and enter a target of $55,000, which also gives $75,500. Select the salary, delete it, and click Show.
   - **Right:** the kept $75,500, which takes home $52,970.
   - **Seen:** $79,500, with the target of $55,000 still in force and no message.

It was seen with the bonus, the match and job costs too, and with refused text: after a pension of 8, typing "5,5" and clicking Show on a 5% offer leaves 8%. Each time, the last number that the field held was the offer's own. With "7,5" in place of "5,5", Show was right.

### Known gaps, for the owner to decide

- **Rounding can add thousands, and the page doesn't say why.** With a 6% pension, a target of $50,500 takes $60,268, but in steps of $1,000 it takes $68,000, which the page itself calls a trap. The note only says "The lowest, in steps of $1,000". This is README.md's open question, and it needs no bonus or edited rule.
- **Level pay freezes the page, again at each reload.** In Cliffland, set Social insurance's cap to $2,000,000 and the top band to 92%. With no pension, take 20 offers from $200,000 up, and give all but one job costs of $0.10. A reload or a change of children took 6 to 7 seconds, and 14 to 16 with as many rules as are allowed. With two offers it took a second at most.
- **The suggested pension can miss some money.** At $91,250 the page suggests 6.4%, which gains $2,233.50, while typing 6.31% gains $2,282.77. The most that was missed in a sweep of Cliffland and Slopia was about $54.

### What was tried

- About 700 random tax systems, up to full size, were opened by link in the built page with three offers each. An independent model checked the waterfall, the measures, the raise, the cutoffs and the offers' figures. It tried every dollar or multiple for targets and salaries to ask for, and swept the traps in about 180 of them. Nothing differed.
- Pension advice was compared with every rate, at each $250 from $15,000 to $110,000. Each gain was as stated.
- Odd amounts, a drag that ends off the curves, a link that's whole or cut short, Replace and then Undo, a Remove undone beside a second tab, storage that's full or damaged, and a phone's width showed nothing wrong.
