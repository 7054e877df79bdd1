# Notes

## Open questions about the spec
- **What are the thresholds and rates?** The spec gives none. They default to 1% from ₹25,000, 2% from ₹50,000 and 3.5% from ₹1,00,000, and can be set for each run.
- **Does a higher rate cover the whole month, or only the part above its threshold?** The whole month, since the spec says that the rate rises with total purchases. So a small return that falls below a threshold can reverse more credit than the goods were worth.
- **How is a fraction of a paisa rounded?** Down, once, on the month's total.
- **Which month does a return belong to?** The month of the order that it returns, however late it comes. A month is never closed.

## Rules that must always hold
1. Once devices agree, a shop's net credit for a month is exactly the rebate due on its merged purchases, in whole paise.
2. A note that has been issued is never altered or removed, even by a crash.
3. When two devices correct the same error, only one correction takes effect.
4. When orders and returns stop, corrections stop.
5. Every order and return counts once, however often it's entered or delivered.
6. A shop never owes money because of its rebate, never gets more than it spent, and never gets less for buying more.
