// What the scripts do again and again.

export async function startShot(browser, degrees, power) {
  await browser.slide('Aim', degrees)
  await browser.slide('Power', power)
  await browser.click('Bowl')
}

export async function bowl(browser, degrees, power) {
  await startShot(browser, degrees, power)
  await browser.until('document.querySelector(".ball.spent") != null')
  await browser.until('document.querySelector(".ball.spent") == null')
}
