import ../rules/tool { Tool }
import ../rules/tooling { ToolId }
import ../state

pub view ToolName(id: ToolId) {
  if state.shop.tool(id) is some(tool) { <ToolLabel tool={tool}/> }
}

pub view ToolLabel(tool: Tool) {
  <span class="tool-name"><b>{tool.code()}</b>" {tool.name}"</span>
}
