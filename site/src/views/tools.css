.tools { display: flex }
