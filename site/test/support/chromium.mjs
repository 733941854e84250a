// Drives Chromium over its DevTools pipe. Page tests can't stand in, as they have no service worker.
import { spawn } from "node:child_process";
import { once } from "node:events";
import { setTimeout as sleep } from "node:timers/promises";

const patienceMs = 30_000;

// Starts the browser on a profile, runs the steps in a tab, and quits.
export async function withBrowser(profile, steps) {
  const flags = ["--headless", "--remote-debugging-pipe", "--disable-background-networking"];
  if (process.getuid() === 0) flags.push("--no-sandbox"); // It has none for root.
  const program = process.env.CHROME_PATH || process.env.CHROME || "chromium";
  const browser = spawn(program, [...flags, `--user-data-dir=${profile}`], {
    stdio: ["ignore", "ignore", "ignore", "pipe", "pipe"],
    timeout: 4 * patienceMs,
  });

  await once(browser, "spawn");
  const exited = once(browser, "exit");
  const send = connect(browser);
  try {
    const { targetId } = await send("Target.createTarget", { url: "about:blank" });
    const { sessionId } = await send("Target.attachToTarget", { targetId, flatten: true });
    await steps(new Tab((method, params) => send(method, params, sessionId)));
  } finally {
    send("Browser.close").catch(() => {}); // It may quit before it answers.
    await exited;
  }
}

// Messages are JSON, each ended by a zero byte.
function connect(browser) {
  const [, , , requests, replies] = browser.stdio;
  const calls = [];
  let unread = "";
  replies.setEncoding("utf8").on("data", text => {
    const messages = (unread + text).split("\0");
    unread = messages.pop();
    for (const { id, result, error } of messages.map(message => JSON.parse(message))) {
      if (error) calls[id]?.reject(new Error(error.message));
      else calls[id]?.resolve(result);
    }
  });

  browser.on("exit", () => calls.forEach(call => call.reject(new Error("Chromium has quit."))));
  return (method, params, sessionId) => new Promise((resolve, reject) => {
    const id = calls.push({ resolve, reject }) - 1;
    requests.write(JSON.stringify({ id, method, params, sessionId }) + "\0");
  });
}

class Tab {
  constructor(send) { this.send = send; }

  async visit(url) {
    const { errorText } = await this.send("Page.navigate", { url });
    if (errorText) throw new Error(`${url} didn't open: ${errorText}`);
  }

  // Calls a function in the page.
  async run(action, ...args) {
    const { result, exceptionDetails } = await this.send("Runtime.evaluate", {
      expression: `(${action})(...${JSON.stringify(args)})`,
      awaitPromise: true,
      returnByValue: true,
    });

    if (exceptionDetails) throw new Error(result.description);
    return result.value;
  }

  async until(goal, check, ...args) {
    for (const end = Date.now() + patienceMs; Date.now() < end; await sleep(50)) {
      if (await this.run(check, ...args)) return;
    }

    const shown = await this.run(() => document.body?.innerText);
    throw new Error(`Gave up waiting for ${goal}. The page shows:\n${shown}`);
  }

  sees(text) {
    return this.until(`"${text}"`, text => document.body?.textContent.includes(text), text);
  }

  click(label) {
    return this.until(`the button "${label}"`, label => {
      const buttons = [...document.querySelectorAll("button")];
      const button = buttons.find(one => one.textContent.trim() === label);
      button?.click();
      return Boolean(button);
    }, label);
  }

  async type(label, text) {
    await this.until(`the field "${label}"`, label => {
      const labels = [...document.querySelectorAll("label")];
      const field = labels.find(one => one.textContent.trim() === label)?.control;
      field?.focus();
      field?.select();
      return Boolean(field);
    }, label);

    await this.send("Input.insertText", { text });
  }
}
