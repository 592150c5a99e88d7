#!/usr/bin/env node
// After a browser is killed, a link opens the right night.
import assert from 'node:assert/strict'
import { setTimeout as sleep } from 'node:timers/promises'
import { Browser } from './support/chromium.mjs'
import { bowl, bowlQuickly, shiftShown, take76 } from './support/playing.mjs'

{
  const browser = new Browser()
  await browser.open('/?night=1')
  await take76(browser)
  await browser.quit()
  await browser.open('/?night=1')
  assert.deepEqual(await browser.texts('dialog h2'), ['Night 1 is over'])
  await browser.click('Next night')
  await bowlQuickly(browser, 0, 10)
  await bowl(browser, 0, 10)
  await browser.kill()

  await browser.open('/?night=42')
  assert.deepEqual(await browser.texts('dialog h2'), ['Give up night 2 for night 42?'])
  await browser.click('Keep night 2')
  const kept = { night: '2', balls: '2', calls: '105 8 102 8 701 8', dialog: '' }
  assert.deepEqual(await shiftShown(browser), kept)
  await browser.kill()
}

for (const [night, calls] of [['1', '102 10 301 10 104 10'], ['2', '105 10 102 10 701 10']]) {
  const browser = new Browser()
  await browser.open('/?night=1')

  // This gives the browser time to write the shift's beginning to its disk, as real play does.
  await sleep(6000)
  await take76(browser)
  await browser.click('Back to the floors')
  await sleep(1000)
  await browser.kill()

  await browser.open(`/?night=${night}`)
  assert.deepEqual(await shiftShown(browser), { night, balls: '0', calls, dialog: '' })

  // A worse night 1 shows the best.
  if (night != '1') {
    await browser.open('/?night=1')
    await browser.click('Give up night 2')
  }

  for (let balls = 0; balls < 40; balls++) await bowlQuickly(browser, 0, 10)
  assert.deepEqual(await browser.texts('dialog .best'), ['Your best on this night is 76.'])
  await browser.kill()
}
