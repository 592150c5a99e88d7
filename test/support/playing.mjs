// What the scripts do again and again.

export async function startShot(browser, degrees, power) {
  await browser.slide('Aim', degrees)
  await browser.slide('Power', power)
  await browser.click('Bowl')
}

export async function bowl(browser, degrees, power) {
  await startShot(browser, degrees, power)
  await browser.until('document.querySelector(".ball.spent") != null')
  await browser.until('document.querySelector(".ball.spent") == null')
}

const nightOne = [
  [1, -39, 50], [1, 39, 50], [3, 0, 85], [6, 0, 75], [3, 0, 65], [6, -3, 60], [1, -54, 65],
  [3, 0, 65], [3, -49, 35], [6, -13.5, 70], [1, 39, 50], [3, 55, 70], [3, 50, 50],
]

// Leaving a shift finishes its shot at once.
export async function bowlQuickly(browser, degrees, power) {
  await startShot(browser, degrees, power)
  await browser.click('Leave shift')
  await browser.click('Resume shift')
}

export async function take76(browser) {
  for (const [floor, degrees, power] of nightOne) {
    await browser.click(floor)
    await bowlQuickly(browser, degrees, power)
  }

  await browser.until('document.querySelector("dialog .sum")?.textContent == "Takings of 76"')
}

// The night, its balls and its waiting calls, and the heading of any dialog.
export async function shiftShown(browser) {
  return {
    night: (await browser.texts('.board h3 b')).join(''),
    balls: (await browser.texts('aside dd'))[3],
    calls: (await browser.texts('.calls :is(.caller, .offer b)')).join(' '),
    dialog: (await browser.texts('dialog h2')).join(''),
  }
}
