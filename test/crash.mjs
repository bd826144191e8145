#!/usr/bin/env node
// Chromium writes a site's storage to disk five seconds after its first change, and then only about
// once a minute. So each kill here comes before the latest saves have been written.
import { check, expect, sleep } from "./support/browser.mjs"

async function openAfterCrash(browser) {
  await sleep(5000)
  await browser.crash()
  return browser.open()
}

await check("a founding, lives, a draft and a forgetting all outlast a crash", async browser => {
  let tab = await browser.open()
  await tab.playByHints(1)
  await sleep(12_000)
  await tab.fillForm(["Jones", "Mair", "Owen", "Tenby"], "seek love not gold")
  await tab.press("Found them")
  await tab.playByHints(2)
  await tab.press("Hint")
  await expect(async () => (await tab.texts(".actions .primary:enabled")).length, 1)
  const work = () => tab.texts("#book-title, .lineage li, .book .chapter, .bench")
  const before = await work()

  tab = await openAfterCrash(browser)
  await expect(work, before)
  await tab.press("Families")
  await expect(async () => (await tab.texts(".progress"))[0], "Jasper is next. 3 of 3 turned out well.")

  // The recovery is written to disk during this wait, so that only the forgetting is at risk.
  await sleep(6000)
  await tab.steps("Forget them", "Forget them")
  tab = await openAfterCrash(browser)
  await expect(() => tab.texts(".bench .heir h2"), ["Jasper the Lavish"])
  await expect(() => tab.foundedFamilies(), [])
})

await check("a press that comes before the recovery is kept, and so is what's recovered", async browser => {
  const tab = await browser.open()
  await tab.fillForm(["Fox", "Ann", "Bob", "Ely"], "go")
  await tab.press("Found them")
  await tab.playByHints(1)
  await sleep(1000)
  await tab.run(() => localStorage.clear())
  await tab.onEachLoad(() => new MutationObserver((_, observer) => {
    const word = document.querySelector("[aria-label^='Cut never']")
    if (!word) return
    observer.disconnect()
    word.dispatchEvent(new MouseEvent("click", { bubbles: true }))
  }).observe(document, { childList: true, subtree: true }))

  await tab.reload()
  await expect(() => tab.texts(".actions .primary:enabled"), ["Give it to Ada"])
  await expect(async () => (await tab.foundedFamilies()).map(it => /^The Foxes of Ely: \w+ is next$/.test(it)), [true])
})

await check("a browser that won't keep files still saves, and says what's at risk", async browser => {
  const tab = await browser.open()
  await tab.onEachLoad(() => { IDBFactory.prototype.open = () => { throw new DOMException("no", "SecurityError") } })
  await tab.reload()
  await tab.steps("Cut never,", "Give it to")
  await expect(() => tab.texts(".toast"), ["This browser won’t keep a backup, so a crash could take your latest work.×"])
  await tab.press("Pass it on")
  await tab.reload()
  await expect(() => tab.texts(".bench .heir h2"), ["Jasper the Lavish"])
})
