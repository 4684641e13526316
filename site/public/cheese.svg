<svg xmlns="http://www.w3.org/2000/svg" viewBox="0 0 8 8" shape-rendering="crispEdges">
  <path fill="#ffc83d" d="M2 0h4v1h1v1h1v4H7v1H6v1H2V7H1V6H0V2h1V1h1z"/>
  <path fill="#ea5a3c" d="M2 2h2v2H2zM5 3h1v1H5zM4 5h1v1H4z"/>
</svg>
