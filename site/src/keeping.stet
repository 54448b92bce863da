// What's saved in the browser.
