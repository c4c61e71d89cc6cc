import ../rules/tooling { ToolId }
import ../state

pub view ToolName(id: ToolId) {
  tool = state.shop.tool(id) else return

  <span class="tool-name"><b>{tool.code()}</b>" {tool.name}"</span>
}
