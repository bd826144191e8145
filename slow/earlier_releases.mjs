#!/usr/bin/env node
// Builds three earlier releases from git, and has their tabs save beside this one's. Run it from the
// project's top.
import { execSync } from "node:child_process"
import { mkdtempSync, rmSync } from "node:fs"
import { tmpdir } from "node:os"
import { join } from "node:path"
import { check, expect, sleep } from "../test/support/browser.mjs"

const folder = mkdtempSync(join(tmpdir(), "ring-releases-"))
process.on("exit", () => rmSync(folder, { recursive: true }))

function build(commit) {
  const [source, site] = [join(folder, commit), join(folder, `${commit}-site`)]
  execSync(`mkdir "${source}" && git archive ${commit} | tar -x -C "${source}"`)
  execSync(`stet build -o "${site}"`, { cwd: source, stdio: "ignore" })
  return site
}

const latest = join(folder, "site")
execSync(`stet build -o "${latest}"`, { stdio: "ignore" })

// The last release before founded families, the last before an heir had several drafts, and the
// first with backups.
const releases = Object.fromEntries(["dfaf031", "8bccdc6", "1016f0f"].map(it => [it, build(it)]))

function open(browser, site, fragment) {
  browser.site = site
  return browser.open(fragment)
}

const heir = tab => () => tab.texts(".bench .heir h2")
const complaints = tab => () => tab.run(() => document.body.innerText.includes("be saved"))

for (const [commit, earlier] of Object.entries(releases)) {
  await check(`a tab of ${commit} goes on saving, and the page shows its work`, async browser => {
    const old = await open(browser, earlier)
    await old.playByHints(1)
    const tab = await open(browser, latest)
    await tab.press("Hint")
    await tab.close()
    await old.playByHints(3)
    await expect(complaints(old), false, 0)
    await old.reload()
    await expect(heir(old), ["Joan the Aloof"])
  })

  for (const sites of [[latest, earlier], [earlier, latest]]) {
    await check(`the page and a tab of ${commit} take turns, whichever is first`, async browser => {
      const tabs = [await open(browser, sites[0]), await open(browser, sites[1])]
      for (const turn of [1, 0, 1, 0]) await tabs[turn].playByHints(1)
      for (const tab of tabs) {
        await expect(complaints(tab), false, 0)
        await tab.reload()
        await expect(heir(tab), ["Joan the Aloof"])
      }
    })
  }
}

await check("a tab of dfaf031 that 8bccdc6 has stopped can save once the page has", async browser => {
  const tabs = []
  for (const site of [releases.dfaf031, releases["8bccdc6"], latest]) tabs.push(await open(browser, site))
  for (const turn of [0, 1, 2, 0]) await tabs[turn].playByHints(1)
  await expect(complaints(tabs[0]), false, 0)
  await expect(heir(tabs[2]), ["Joan the Aloof"])
})

await check("a busy tab of 8bccdc6 doesn't undo a founding", async browser => {
  const [old, tab] = [await open(browser, releases["8bccdc6"]), await open(browser, latest)]
  await old.fillForm(["Jones", "Mair", "Owen", "Tenby"], "go")
  await old.press("Found them")
  await tab.fillForm(["Fox", "Ann", "Bob", "Ely"], "go")
  browser.whileBusy = () => tab.press("Found them")
  await old.press("Hint", { isBusy: true })
  for (const it of [tab, old]) {
    await expect(() => it.foundedFamilies(), ["The Joneses of Tenby: Not begun", "The Foxes of Ely: Not begun"])
  }
})

await check("recovery keeps what dfaf031 has saved since the crash", async browser => {
  let tab = await open(browser, latest)
  await tab.playByHints(1)
  await sleep(12_000)
  await tab.playByHints(1)
  await tab.steps("Families", "Serve the Quills")
  await tab.playByHints(1)
  await sleep(5000)
  await browser.crash()

  const old = await open(browser, releases.dfaf031)
  await expect(heir(old), ["Jasper the Lavish"])
  await old.playByHints(3)
  tab = await open(browser, latest)
  await tab.press("Families")
  await expect(async () => (await tab.texts(".progress")).map(it => it.split(".")[0]), ["Joan is next", "Not begun", "Fintan is next", "Not begun"])
})

await check("what a crash took from 1016f0f is recovered from its backups", async browser => {
  let tab = await open(browser, releases["1016f0f"])
  await tab.playByHints(1)
  await sleep(12_000)
  await tab.fillForm(["Jones", "Mair", "Owen", "Tenby"], "seek love not gold")
  await tab.press("Found them")
  await tab.playByHints(2)
  await tab.press("Hint")
  await expect(async () => (await tab.texts(".book .chapter, .actions .primary:enabled")).length, 3)
  const work = () => tab.texts("#book-title, .lineage li, .book .chapter, .bench")
  const before = await work()
  await sleep(5000)
  await browser.crash()

  tab = await open(browser, latest)
  await expect(work, before)
  await tab.press("Families")
  await expect(async () => (await tab.texts(".progress"))[0], "Jasper is next. 3 of 3 turned out well.")
})
