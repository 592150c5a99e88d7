// Plays the built site in a Chromium that can be killed, which a page test can't do.
import { spawn } from 'node:child_process'
import { once } from 'node:events'
import { cpSync, mkdtempSync, rmSync } from 'node:fs'
import { readFile } from 'node:fs/promises'
import { createServer } from 'node:http'
import { tmpdir } from 'node:os'
import { extname, join } from 'node:path'
import { setTimeout as sleep } from 'node:timers/promises'

const types = { '.html': 'text/html', '.js': 'text/javascript', '.css': 'text/css' }

const server = createServer(async (request, response) => {
  const path = new URL(request.url, origin).pathname.replace(/\/$/, '/index.html')
  const body = await readFile(join(process.env.SITE, path)).catch(() => null)
  response.writeHead(body ? 200 : 404, { 'content-type': types[extname(path)] ?? 'text/plain' })
  response.end(body)
})
await once(server.listen(0, '127.0.0.1').unref(), 'listening')
const origin = `http://127.0.0.1:${server.address().port}`

const profiles = mkdtempSync(join(tmpdir(), 'profiles-'))
const running = new Set()
process.on('exit', () => {
  for (const child of running) process.kill(-child.pid, 'SIGKILL')
  rmSync(profiles, { recursive: true, maxRetries: 10 })
})

// One person's browser, which has one tab, and keeps its profile from one start to the next.
export class Browser {
  #profile = mkdtempSync(join(profiles, 'profile-'))
  #replies = new Map()
  #child
  #session

  async open(address) {
    if (!running.has(this.#child)) await this.#start()
    await this.read('window.isStale = true')
    await this.#send('Page.navigate', { url: origin + address })
    await this.until('!window.isStale && document.querySelector(".stage") != null')

    // A page that opened on the wrong thing has time to change its mind.
    await sleep(500)
  }

  kill() { return this.#end(() => process.kill(-this.#child.pid, 'SIGKILL')) }
  quit() { return this.#end(() => this.#send('Browser.close', {}, null)) }

  // Another browser that has what this one left on its disk.
  copy() {
    const twin = new Browser()
    cpSync(this.#profile, twin.#profile, { recursive: true, filter: it => !/Singleton/.test(it) })
    return twin
  }

  async read(expression) {
    const reply = await this.#send('Runtime.evaluate', { expression, returnByValue: true })
    if (reply.exceptionDetails) throw new Error(`${expression}: ${reply.result.description}`)
    return reply.result.value
  }

  async until(condition) {
    for (const deadline = Date.now() + 60_000; Date.now() < deadline; await sleep(20)) {
      // There's no page to ask while one is loading.
      if (await this.read(condition).catch(() => false)) return
    }
    throw new Error(`this never came true: ${condition}`)
  }

  texts(selector) {
    return this.read(`[...document.querySelectorAll('${selector}')].map(it => it.textContent)`)
  }

  click(label) {
    return this.read(`[...document.querySelectorAll('button, .lamp')]
      .find(it => it.textContent == '${label}').click()`)
  }

  // `type` is "mousePressed" or "mouseReleased", and `x` and `y` are in the window's pixels.
  mouse(type, button, x, y) {
    return this.#send('Input.dispatchMouseEvent', { type, button, x, y, clickCount: 1 })
  }

  slide(label, value) {
    return this.read(`Object.assign(document.querySelector('[aria-label=${label}]'), { value: ${value} })
      .dispatchEvent(new Event('input', { bubbles: true }))`)
  }

  async #start() {
    const flags = ['--headless', '--no-sandbox', '--mute-audio', '--remote-debugging-pipe']
    this.#child = spawn(
      process.env.CHROME_PATH ?? 'chromium',
      [...flags, `--user-data-dir=${this.#profile}`, 'about:blank'],
      { detached: true, stdio: ['ignore', 'ignore', 'ignore', 'pipe', 'pipe'] },
    )
    await once(this.#child, 'spawn')
    running.add(this.#child)

    // A kill may reset the pipe.
    let unread = ''
    this.#child.stdio[3].on('error', () => {})
    this.#child.stdio[4].setEncoding('utf8').on('error', () => {}).on('data', text => {
      const messages = (unread + text).split('\0')
      unread = messages.pop()
      for (const reply of messages.map(it => JSON.parse(it))) this.#replies.get(reply.id)?.(reply)
    })

    const { targetId } = await this.#send('Target.createTarget', { url: 'about:blank' }, null)
    const attached = await this.#send('Target.attachToTarget', { targetId, flatten: true }, null)
    this.#session = attached.sessionId
  }

  async #end(stop) {
    const exit = once(this.#child, 'exit')
    stop()
    await exit
    running.delete(this.#child)
  }

  async #send(method, params, session = this.#session) {
    const id = this.#replies.size + 1
    const reply = new Promise(resolve => this.#replies.set(id, resolve))
    const message = { id, method, params, sessionId: session ?? undefined }
    this.#child.stdio[3].write(JSON.stringify(message) + '\0')
    const { result, error } = await reply
    if (error) throw new Error(`${method}: ${error.message}`)
    return result
  }
}
