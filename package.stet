stet 56 sha384:658c0ceddce032c2ec93ad0d6c2df790ca35b82e3f3ce2910de0543e517042ed50e513aa28f6096ac7d51be6bb79e9c1

// The sites that the page may load from or send to. It checks each address against this as it runs (stet doc NEEDS, Pages).
limits site
  may connect to self

// `stet needs` lists browser.Navigation too, though the page has no links and goes nowhere. Stet
// counts any click or event that a page sends as that. fingers.stet and slider_grip.stet send them.

ui site/
