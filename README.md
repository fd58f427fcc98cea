# Used Phone Repricer

Turns a flood of competitors' price changes into a few worthwhile updates, keeping a seller's grades and storage sizes in a sensible order.
