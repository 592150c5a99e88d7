#!/usr/bin/env node
// Stars outlast a browser that's killed.
import assert from 'node:assert/strict'
import { setTimeout as sleep } from 'node:timers/promises'
import { Browser } from './support/chromium.mjs'
import { bowl } from './support/playing.mjs'

const browser = new Browser()
await browser.open('/')
await bowl(browser, 1, 62)
await bowl(browser, -39, 50)
await browser.click('Next floor')
await bowl(browser, -4, 70)
await bowl(browser, 4, 70)
assert.deepEqual(await browser.texts('.total'), ["You have 6 of the hotel's 24 stars."])
await sleep(10_000)
await browser.kill()

await browser.open('/')
assert.deepEqual(await browser.texts('.stars b'), ['★★★', '★★★', '', '', '', '', '', ''])
assert.deepEqual(await browser.texts('h2'), ['Floor 3 Latch'])
await browser.kill()
