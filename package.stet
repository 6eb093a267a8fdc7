stet 56 sha384:658c0ceddce032c2ec93ad0d6c2df790ca35b82e3f3ce2910de0543e517042ed50e513aa28f6096ac7d51be6bb79e9c1

// What's entered is sent nowhere. Stet won't let a page leave its own site off the first line, so
// the others rule out the ways to send anything, even there (stet doc NEEDS, Pages).
limits site
  may connect to self
  // Requests, and addresses that could carry it out in a picture, a link or a cookie.
  nobody may use Http, Nav, Dom.load, Dom.link, browser.Address, browser.Navigation
  nobody may use browser.Network, browser.Peers, browser.Messages, browser.Cookies, browser.Share
  nobody may use browser.ServiceWorker, browser.AnyScript
  // Whoever can reach into the document could add a picture or a link to it.
  only deps/extra.sortable, deps/extra.tree_view may use browser.Page, browser.Elements

ui site/
