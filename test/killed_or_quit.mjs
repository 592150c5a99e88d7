#!/usr/bin/env node
// Whatever was being played, every address opens just the same after a kill as after a quit.
import assert from 'node:assert/strict'
import { setTimeout as sleep } from 'node:timers/promises'
import { Browser } from './support/chromium.mjs'
import { bowlQuickly, take76 } from './support/playing.mjs'

// Each of these goes on from a night 1 that's safely on the disk, and has no balls.
const plays = {
  async 'a ball on another floor'(browser) {
    await browser.click(3)
    await bowlQuickly(browser, 0, 85)
  },
  async 'leaving the shift'(browser) {
    await browser.click('Leave shift')
  },
  async 'giving it up'(browser) {
    await browser.click('Give up')
    await browser.click('Give up the shift')
  },
  async 'its card'(browser) {
    await take76(browser)
  },
  async 'the next night'(browser) {
    await take76(browser)
    await browser.click('Next night')
    await browser.click(7)
  },
}

const begun = new Browser()
await begun.open('/?night=1')
await begun.quit()

async function screensAfter(play, ending) {
  const browser = begun.copy()
  await browser.open('/')
  await play(browser)
  await sleep(1000)
  await browser[ending]()

  const screens = {}
  for (const address of ['/', '/?night=1', '/?night=2']) {
    const later = browser.copy()
    await later.open(address)
    screens[address] = await later.read('[location.search, ...document.body.innerText.split("\\n")]')
    await later.kill()
  }

  return screens
}

for (const [name, play] of Object.entries(plays)) {
  const [killed, quit] = await Promise.all(['kill', 'quit'].map(end => screensAfter(play, end)))
  assert.deepEqual({ [name]: killed }, { [name]: quit })
}
