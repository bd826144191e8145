#!/usr/bin/env node
// A page test lets each press finish before the next, and can't have the browser refuse to copy a
// chronicle.
import { check, expect, sleep } from "./support/browser.mjs"

await check("two presses of “Found them” with no time between found one family", async browser => {
  const tab = await browser.open()
  await tab.fillForm(["Fox", "Ann", "Bob", "Ely"], "go")
  await tab.run(() => {
    const button = document.querySelector(".founding footer .primary")
    button.click()
    button.click()
  })

  await expect(() => tab.texts("#book-title"), ["The Chronicle of the Foxes"])
  await sleep(500)
  await expect(() => tab.foundedFamilies(), ["The Foxes of Ely: Not begun"], 0)
})

await check("the page says so if the browser won't copy a chronicle", async browser => {
  const tab = await browser.open()
  await tab.playByHints(5)
  await tab.steps("Hint", "Give it to", "Close the chronicle")
  await expect(() => tab.texts(".score"), ["17 of 18"])
  await tab.run(() => {
    navigator.clipboard.writeText = () => Promise.reject(new DOMException("no", "NotAllowedError"))
    document.execCommand = () => false
  })

  await tab.press("Copy the chronicle")
  await expect(async () => (await tab.texts(".toast")).includes("This browser wouldn’t copy it.×"), true)
})
