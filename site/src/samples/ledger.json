{"book":{"entries":[{"run":{"bird":"olive","tuning":{"spring":20,"weight":0,"gap":7},"finish":"waxed","from":0,"is_shared":true,"ending":{"completed":{"hundredths":1081,"pecks":49}}},"count":1},{"run":{"bird":"ziggy","tuning":{"spring":40,"weight":6,"gap":13},"finish":"bare","from":0,"is_shared":true,"ending":{"stalled":153}},"count":1},{"run":{"bird":"dash","tuning":{"spring":45,"weight":0,"gap":10},"finish":"waxed","from":0,"is_shared":true,"ending":{"completed":{"hundredths":413,"pecks":25}}},"count":1},{"run":{"bird":"ruby","tuning":{"spring":40,"weight":3,"gap":8},"finish":"bare","from":0,"is_shared":true,"ending":{"stalled":72}},"count":1},{"run":{"bird":"bruno","tuning":{"spring":25,"weight":6,"gap":6},"finish":"bare","from":0,"is_shared":false,"ending":{"completed":{"hundredths":1500,"pecks":68,"place":4}}},"count":1},{"run":{"bird":"pip","tuning":{"spring":85,"weight":1,"gap":9},"finish":"bare","from":0,"is_shared":false,"ending":{"completed":{"hundredths":907,"pecks":68,"place":3}}},"count":1},{"run":{"bird":"ziggy","tuning":{"spring":40,"weight":6,"gap":13},"finish":"bare","from":0,"is_shared":false,"ending":{"completed":{"hundredths":719,"pecks":39,"place":2}}},"count":1},{"run":{"bird":"dash","tuning":{"spring":45,"weight":0,"gap":10},"finish":"bare","from":0,"is_shared":false,"ending":{"completed":{"hundredths":547,"pecks":32,"place":1}}},"count":1}],"records":[["bare",{"bird":"dash","tuning":{"spring":45,"weight":0,"gap":10},"finish":"bare","from":0,"is_shared":false,"ending":{"completed":{"hundredths":547,"pecks":32,"place":1}}}]]},"entered":["8074a2e2-2cb5-4ed6-bd34-e9f9c8d61e20","6710f3b8-e556-41bf-a378-bdfb1a4e904f","020cb5d4-e0c1-4381-a5a3-472f7220c8db","6dbb1497-23bb-478b-9856-a17570689216","94b28e9e-05d0-425e-b687-b1317acc4af0","0f5c9fd0-1cbb-4f5a-823f-9d695f5ac276","911632cb-589e-4db1-ad15-04c0c414f639","23142b47-1385-492b-901d-f68ea2f791bd"],"cleared_at":0}