#!/usr/bin/env node
// A tab that's busy doesn't hear what others save, and only a real browser behaves so.
import { check, expect, sleep } from "./support/browser.mjs"

// Their motto is "go" 14 times, so a hint for Craig takes a second or more.
const joneses = "#family=gUpSgmhONFZmwpXbCAPCavkJYsCOxcBZD8KV2wICwmr5AGLACJDAazXCldsMC8Jq-QFiwDRWwFkIh0YQaBYCKLM4blPJcS6ARVRlbmJ5RE1haXJuwGs1wGs1wGs1wGs1wGs1wGs1wGs1wGs1wGs1wGs1wGs1wGs1wGs1wGs1pgU2BDgU3zDJcWbwAWPAFf7At7LAs5RGQW1lbGlhGCPAmmMCY8CiNcDG7MCzlEVJc2FhYxgswNfLA2PAojXAt7LAs5RIR2VydHJ1ZGUYJsAgDgRjwKI1wMbswLOURkVybmVzdBgvwCZdBWPAojXAxuzAG9hGQnJlbmRhGCnAJnsGY8CiNcC3ssAb2EVDcmFpZxg2wAosRE93ZW4YKkVKb25lcw"

async function bringCraigToTheBench(browser) {
  const tab = await browser.open(joneses)
  await tab.press("Serve them")
  const cut = count => [1, 2, 3].slice(0, count).map(word => `Cut go, word ${word}`)
  const engrave = ["Engrave go", "Engrave go", "Engrave go"]
  for (const work of [cut(3), engrave, cut(2), engrave, cut(2)]) {
    await tab.steps(...work, "Give it to", "Pass it on")
  }

  return tab
}

// Presses "Hint" in one tab, and something in the other before the hint appears.
function duringHint(tab, other, label) {
  return Promise.all([tab.press("Hint"), sleep(200).then(() => other.press(label))])
}

async function beforeAndAfterReload(tabs, look) {
  for (const tab of tabs) await look(tab)
  for (const tab of tabs) {
    await tab.reload()
    await look(tab)
  }
}

await check("a family that's founded during a slow hint is kept", async browser => {
  const [tab, other] = [await bringCraigToTheBench(browser), await browser.open()]
  await other.fillForm(["Fox", "Fox", "Fox", "Fox"], "go")
  await duringHint(tab, other, "Found them")
  await beforeAndAfterReload([tab, other], async it => {
    await expect(() => it.foundedFamilies(), ["The Joneses of Tenby: Craig is next", "The Foxes of Fox: Not begun"])
  })
})

await check("a life that's given during a slow hint is kept, and the hint is dropped", async browser => {
  const [tab, other] = [await bringCraigToTheBench(browser), await browser.open()]
  await other.press("Engrave go")
  await duringHint(tab, other, "Give it to Craig")
  await expect(() => tab.texts(".toast"), ["Another tab has changed this chronicle. Here it is as it now stands.×"])
  for (const it of [tab, other]) {
    await it.reload()
    await expect(() => it.foundedFamilies(), ["The Joneses of Tenby: Finished"])
    await expect(async () => (await it.texts(".book blockquote")).map(it => it.match(/go/gi).length), [11, 14, 12, 15, 13, 14])
  }
})

await check("whatever a busy tab goes on to save, the other's save is kept", async browser => {
  const [tab, other] = [await browser.open(joneses), await browser.open()]

  // Every kind of save, each with the presses that lead up to it.
  const presses = [
    ["Serve them"],
    ["Cut go, word 1"],
    ["Clear"],
    ["Hint"],
    ["Give it to"],
    ["Pass it on", "Add the gold before go, word 2"],
    ["Engrave go"],
    ["Rub out go,"],
    ["Families", "Correct their names", () => tab.type(["Jones", "Mair", "Owen", "Ely"]), "Save the names"],
    ["Close", "Take it back from"],
    ["Give it to"],
    ["Families", "Begin the Joneses again", "Begin again"],
    [() => tab.fillForm(["Lamb", "Ann", "Bob", "Ely"], "go"), "Found them"],
    ["Families", "Serve the Joneses"],
    ["Families", "Forget them", "Forget them"],
  ]

  await other.fillForm(["Fox", "Fox", "Fox", "Fox"], "go")
  await other.steps("Found them", "Families")
  for (const [turn, steps] of presses.entries()) {
    for (const step of steps.slice(0, -1)) await (typeof step === "string" ? tab.press(step) : step())
    await other.press("Correct their names", { first: true })
    await other.type(["Fox", "Fox", "Fox", `Town ${turn}`])
    const correcting = () => other.texts(".correcting h2")
    browser.whileBusy = () => other.press("Save the names").then(() => expect(correcting, []))
    await tab.press(steps.at(-1), { isBusy: true })
    await sleep(200)
    await expect(() => other.texts("#families li:nth-child(5) h3"), [`The Foxes of Town ${turn}`])
      .catch(() => { throw Error(`"${steps.at(-1)}" undid the other tab's save`) })
  }

  await expect(() => other.texts("#families li:nth-child(n + 5) h3"), ["The Foxes of Town 14", "The Joneses of Ely"])
})

await check("presses that come together are answered in turn", async browser => {
  const tab = await browser.open()
  await tab.playByHints(1)
  await tab.press("Engrave go")
  await tab.run(() => {
    for (const selector of ["[aria-label='Engrave wait']", ".actions .primary"]) document.querySelector(selector).click()
  })

  await tab.press("Take it back from Jasper")
  await expect(() => tab.texts(".new-gold button"), ["go", "wait"])
})
