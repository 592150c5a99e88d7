#!/usr/bin/env node
// Only the left mouse button aims and bowls.
import assert from 'node:assert/strict'
import { Browser } from './support/chromium.mjs'

const browser = new Browser()
await browser.open('/')
const { x, y, width, height } = await browser.read(
  'document.querySelector(".stage").getBoundingClientRect().toJSON()',
)

// Returns the aim and the balls bowled after a click in the middle of the corridor.
async function shownAfter(button) {
  for (const type of ['mousePressed', 'mouseReleased']) {
    await browser.mouse(type, button, x + width / 2, y + height / 2)
  }

  return [...await browser.texts('.controls b'), (await browser.texts('aside dd'))[1]]
}

assert.deepEqual(await shownAfter('middle'), ['straight', '40', '0 par 2'])
assert.deepEqual(await shownAfter('right'), ['straight', '40', '0 par 2'])
assert.deepEqual(await shownAfter('left'), ['straight', '65', '1 par 2'])
await browser.kill()
