{"type":"FeatureCollection","features":[
{"type":"Feature","properties":{"name":"Africa and Asia"},"geometry":{"type":"Polygon","coordinates":[[[20,-26],[32.8,-26],[33.2,-25.3],[35.1,-24.6],[35.5,-23.9],[35.5,-22.2],[35.1,-21.2],[34.7,-20.4],[34.8,-19.8],[35.5,-19.4],[36.3,-18.8],[37,-17.9],[38.1,-17.2],[39.1,-16.9],[39.9,-16.2],[40.6,-15.4],[40.8,-14.6],[40.6,-13.9],[40.55,-12.9],[40.45,-11.8],[40.6,-10.7],[40.2,-10.25],[39.75,-9.95],[39.55,-9],[39.25,-8.3],[39.4,-7.8],[39.3,-7.4],[39.5,-7],[38.85,-6.35],[38.8,-6],[39.1,-5.1],[39.25,-4.65],[39.7,-4.05],[40.15,-3.25],[40.2,-2.75],[40.65,-2.5],[40.95,-2.1],[41.55,-1.7],[42,-0.95],[42.55,-0.35],[43.4,0.6],[44.1,1.15],[45.35,2.03],[46.2,2.55],[47,3.4],[47.95,4.45],[48.55,5.35],[49.05,6.2],[49.3,7],[49.85,7.95],[50.4,8.8],[50.85,9.45],[50.9,10.25],[51.4,10.45],[51.1,10.6],[51.1,11.2],[51.27,11.83],[50.75,11.98],[50.25,11.6],[49.2,11.3],[48.4,11.3],[47.5,11.17],[46.6,10.75],[45.8,10.87],[45,10.43],[44.3,10.45],[43.5,11.35],[43.15,11.6],[42.6,11.55],[43.4,12],[43.3,12.45],[42.75,13],[42.3,13.55],[41.65,13.95],[41.15,14.6],[40.2,14.95],[39.85,15.45],[39.7,15.1],[39.3,15.9],[39,17],[38.55,18],[37.5,18.75],[37.22,19.6],[37.2,21.1],[36.85,22.05],[35.7,22.95],[35.5,23.9],[35.75,23.95],[35.1,24.65],[34.3,26.1],[33.85,27.2],[33.1,28.3],[32.35,29.6],[32.55,29.95],[33.2,28.7],[34.2,27.75],[34.95,29.5],[34.6,28.1],[35.15,28.05],[35.7,27.35],[36.45,26.2],[37.2,25.2],[37.45,24.35],[38.05,24.08],[38.6,23.5],[39.05,22.6],[39,21.9],[39.2,21.1],[39.8,20.35],[40.7,19.75],[41.2,18.7],[41.75,17.85],[42.35,17.2],[42.75,16.4],[42.7,15.4],[42.95,14.8],[43.25,13.3],[43.47,12.68],[44,12.6],[45,12.77],[45.65,13.33],[46.7,13.42],[47.9,14],[48.7,14.05],[49.15,14.53],[50.4,15],[51.25,15.2],[52.2,15.62],[52.25,16.2],[53.1,16.65],[54.1,17],[55,17],[55.3,17.3],[55.45,17.85],[56.35,17.93],[56.65,18.6],[57.8,19],[57.7,19.7],[58.15,20.55],[58.5,20.4],[58.85,21.1],[59.4,21.5],[59.83,22.4],[59.45,22.62],[58.65,23.58],[57.8,23.73],[56.9,24.15],[56.38,24.95],[56.42,26.35],[56.05,25.95],[55.3,25.27],[54.4,24.35],[53.7,24.08],[52.6,24.17],[51.85,23.97],[51.35,24.55],[51.6,25.05],[51.55,25.9],[51.2,26.15],[50.8,25.5],[50.8,24.78],[50.15,25.7],[50.15,26.55],[49.4,27.15],[48.8,27.7],[48.4,28.55],[48.05,29.33],[47.72,29.4],[48.15,29.6],[48.2,30],[48.65,29.97],[49,30.4],[49.55,30.02],[50.1,30.2],[50.65,29.4],[51.1,28.4],[51.4,27.9],[52.4,27.65],[53.1,27.05],[53.75,26.7],[54.75,26.5],[55.6,26.9],[56.3,27.2],[56.9,26.95],[57.1,26.3],[57.3,25.8],[58.2,25.57],[59.5,25.42],[60.6,25.3],[61.5,25.08],[62.3,25.15],[63.5,25.3],[64.65,25.2],[66.35,25.57],[66.7,24.87],[67.15,24.7],[67.45,24],[68.3,23.6],[68.7,23.1],[69.6,22.75],[70.35,22.97],[70,22.53],[69,22.3],[69.6,21.63],[70.4,20.88],[71,20.7],[72.05,21.17],[72.3,21.7],[72.3,22.2],[72.65,22.2],[72.6,21.3],[72.9,20.6],[72.68,19.85],[72.83,18.95],[73.1,17.8],[73.4,16.3],[73.8,15.4],[74.35,14.5],[74.82,12.87],[75.3,11.95],[75.77,11.25],[76.23,9.97],[76.55,8.9],[77.05,8.3],[77.55,8.08],[78.1,8.45],[78.25,9],[79.2,9.28],[78.92,9.5],[79.3,10.27],[79.87,10.3],[79.78,11.6],[80.3,13.1],[80.07,15.2],[80.35,15.8],[80.95,15.75],[81.3,16.33],[82.25,16.55],[82.35,17.05],[83.3,17.7],[84.1,18.3],[85,19.35],[86.4,19.98],[86.95,20.7],[86.95,21.4],[88,21.7],[89.8,21.8],[90.7,22.3],[91.4,22.8],[92,21.3],[93.6,19.5],[94.5,17.7],[94.3,16],[95.4,15.8],[97,17.3],[97,40],[36,40],[36,35],[34.3,31.3],[30,31.3],[20,32.5],[20,-26]]]}},
{"type":"Feature","properties":{"name":"Madagascar"},"geometry":{"type":"Polygon","coordinates":[[[49.27,-11.97],[49.85,-12.9],[50.15,-14],[50.48,-15.3],[50.2,-15.97],[49.7,-15.45],[49.83,-16.6],[49.45,-17.3],[49.4,-18.2],[48.85,-19.8],[48.35,-21.2],[47.8,-23],[47.1,-24.9],[45.2,-25.6],[44.05,-24.95],[43.65,-23.4],[43.23,-22.2],[43.5,-21.3],[44.45,-19.9],[44.03,-18.3],[43.93,-17.5],[44.45,-16.2],[45.3,-15.97],[46.3,-15.7],[47.15,-14.9],[47.7,-14.55],[47.9,-13.6],[48.3,-13.7],[48.8,-13.25],[48.8,-12.45],[49.27,-11.97]]]}},
{"type":"Feature","properties":{"name":"Sri Lanka"},"geometry":{"type":"Polygon","coordinates":[[[80.2,9.82],[80.8,9.27],[81.23,8.57],[81.7,7.72],[81.88,7],[81.6,6.42],[81.1,6.12],[80.58,5.92],[80.1,6.13],[79.85,6.93],[79.72,8.1],[79.92,8.95],[80.15,9.45],[79.92,9.75],[80.2,9.82]]]}},
{"type":"Feature","properties":{"name":"Socotra"},"geometry":{"type":"Polygon","coordinates":[[[53.32,12.53],[53.55,12.71],[53.8,12.62],[54.1,12.69],[54.52,12.54],[54.15,12.35],[53.7,12.3],[53.32,12.53]]]}},
{"type":"Feature","properties":{"name":"Unguja"},"geometry":{"type":"Polygon","coordinates":[[[39.3,-5.72],[39.42,-6.1],[39.57,-6.42],[39.42,-6.42],[39.19,-6.17],[39.2,-5.9],[39.3,-5.72]]]}},
{"type":"Feature","properties":{"name":"Pemba"},"geometry":{"type":"Polygon","coordinates":[[[39.68,-4.88],[39.87,-4.92],[39.82,-5.35],[39.65,-5.45],[39.68,-4.88]]]}},
{"type":"Feature","properties":{"name":"Mafia"},"geometry":{"type":"Polygon","coordinates":[[[39.9,-7.63],[39.82,-7.95],[39.6,-7.97],[39.9,-7.63]]]}},
{"type":"Feature","properties":{"name":"Ngazidja"},"geometry":{"type":"Polygon","coordinates":[[[43.3,-11.37],[43.4,-11.4],[43.5,-11.92],[43.23,-11.75],[43.3,-11.37]]]}},
{"type":"Feature","properties":{"name":"Ndzwani"},"geometry":{"type":"Polygon","coordinates":[[[44.22,-12.17],[44.48,-12.07],[44.52,-12.37],[44.22,-12.17]]]}},
{"type":"Feature","properties":{"name":"Mayotte"},"geometry":{"type":"Polygon","coordinates":[[[45.08,-12.65],[45.23,-12.76],[45.15,-12.99],[45.06,-12.9],[45.08,-12.65]]]}},
{"type":"Feature","properties":{"name":"Masirah"},"geometry":{"type":"Polygon","coordinates":[[[58.9,20.68],[58.93,20.5],[58.65,20.17],[58.68,20.42],[58.9,20.68]]]}},
{"type":"Feature","properties":{"name":"Bahrain"},"geometry":{"type":"Polygon","coordinates":[[[50.46,26.23],[50.62,26.23],[50.57,25.8],[50.46,26.23]]]}},
{"type":"Feature","properties":{"name":"Mahé"},"geometry":{"type":"Polygon","coordinates":[[[55.36,-4.63],[55.44,-4.56],[55.54,-4.69],[55.52,-4.8],[55.36,-4.63]]]}},
{"type":"Feature","properties":{"name":"Zanzibar"},"geometry":{"type":"Point","coordinates":[39.19,-6.16]}},
{"type":"Feature","properties":{"name":"Mombasa"},"geometry":{"type":"Point","coordinates":[39.67,-4.05]}},
{"type":"Feature","properties":{"name":"Lamu"},"geometry":{"type":"Point","coordinates":[40.9,-2.27]}},
{"type":"Feature","properties":{"name":"Kilwa"},"geometry":{"type":"Point","coordinates":[39.52,-8.96]}},
{"type":"Feature","properties":{"name":"Mogadishu"},"geometry":{"type":"Point","coordinates":[45.34,2.04]}},
{"type":"Feature","properties":{"name":"Aden"},"geometry":{"type":"Point","coordinates":[45.03,12.79]}},
{"type":"Feature","properties":{"name":"Muscat"},"geometry":{"type":"Point","coordinates":[58.59,23.61]}},
{"type":"Feature","properties":{"name":"Hormuz"},"geometry":{"type":"Point","coordinates":[56.46,27.07]}},
{"type":"Feature","properties":{"name":"Cambay"},"geometry":{"type":"Point","coordinates":[72.62,22.31]}},
{"type":"Feature","properties":{"name":"Calicut"},"geometry":{"type":"Point","coordinates":[75.78,11.25]}}
]}
